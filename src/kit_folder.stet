// The folder that a kit is saved in. Kits take turns in it, so that their files never mix.
import cli
import io
import ./input { listed_path }
import ./kit_button { Packed }
import ./kit_list { Button }
import ./report

const sizes_name = "sizes.csv"

// It's this kit's turn for as long as it holds `lock`, which the system frees if the kit is killed.
pub type KitFolder { pub readonly path: Path, lock: io.Lock? }

pub fn KitFolder.new(path: Path) -> KitFolder { KitFolder { path, lock: none } }

// Since `name` is data, a save refuses a link there, and so can't change any other file.
pub fn output_path(folder: Path, name: Str) -> Path { "{folder}/{name}" }

// The paths that mustn't lead to an input. The folder's own is among them, so that an `--out` that
// names the list or a picture is refused as overwriting it.
pub fn KitFolder.output_paths(self, buttons: [Button]) -> List<Path> {
  claim result.has(output_path(@path, sizes_name))
  claim every button in buttons {
    every state in button.states { result.has(output_path(@path, state.file_name)) }
  }

  var paths: List<Path> = [@path, output_path(@path, sizes_name)]
  for button in buttons {
    for state in button.states { paths.push(output_path(@path, state.file_name)) }
  }

  paths
}

// Another kit could replace a picture that's in the folder, so then the turn begins before reading.
// Otherwise it waits until `save`, and kits can pack side by side.
pub fn KitFolder.prepare_to_read(edit self, list: cli.File, buttons: [Button]) {
  sources = buttons.flat_map(button => button.states.map(state => state.source) + button.layers)

  // A path that can't be followed, or a folder that's a file, is refused when it's used.
  inside = sources.first_where(source => {
    io.is_within(listed_path(list, source), @path) catch _ { false }
  }) else return

  @begin_turn() catch e {
    if e.reason is :not_folder { return }
    if e.reason is not :missing { fail e }

    // The picture is missing too, even if another kit is about to save it.
    fail inside.refusal("{io.error(listed_path(list, inside), :missing)}")
  }
}

// Saves every file in one turn, with sizes.csv last.
pub fn KitFolder.save(edit self, packed: [Packed]) {
  // Only these calls can fail it. They may on a healthy disk, as when a name is a link or too long.
  claim fails
    == (io.make_folders failed _
      or io.Folder.open_to_edit failed _
      or io.Folder.lock failed _
      or io.save failed _)

  // It saves only sizes.csv, and each state's file under its own name.
  claim before io.save(path, bytes, _) {
    (path == output_path(old @path, sizes_name) and bytes == sizes_file(packed).bytes)
      or any button in packed {
        any file in button.files {
          path == output_path(old @path, file.name) and bytes == file.bytes
        }
      }
  }

  // If it succeeds, it has saved them all.
  claim if succeeds {
    io.save(output_path(old @path, sizes_name)) returned _ and every button in packed {
      every file in button.files { io.save(output_path(old @path, file.name)) returned _ }
    }
  }

  io.make_folders(@path)
  @begin_turn()
  for button in packed {
    for file in button.files { io.save(output_path(@path, file.name), file.bytes) }
  }

  io.save(output_path(@path, sizes_name), sizes_file(packed))
  @end_turn()
}

// Waits for other kits, unless the turn has begun already. The lock is on the folder itself, so no
// file is made, and any name for the folder meets it.
fn KitFolder.begin_turn(edit self) {
  if @lock is none { @lock = io.Folder.open_to_edit(@path).lock() }
}

fn KitFolder.end_turn(edit self) { @lock = none }

fn sizes_file(packed: [Packed]) -> Text {
  lines = packed.flat_map(button => button.files.map(file => file.sizes_line[..]))
  report.sizes_header + lines.join("")
}
