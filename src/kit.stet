// Packs each button in a kit's list, and saves the panels only once all of them have passed.
import cli
import io
import ./input { listed_path }
import ./kit_button { Packed }
import ./kit_list { Button }
import ./outcome { Outcome, flush_report }
import ./overwrite { Outputs }
import ./refusal { Refusal }
import ./report

const sizes_name = "sizes.csv"

spec fn came_from(list: cli.File, button: Button, packed: Packed) -> Bool {
  any kit_button.pack(given_list, given, _) returned made {
    identical(given_list, list) and identical(given, button) and identical(made, packed)
  }
}

pub fn run(list: cli.File, folder: Path) -> Outcome {
  // The buttons are those in the user's list.
  claim before kit_list.parse(text) {
    any io.read(path, _) returned bytes { path == list.path() and bytes == text }
  }

  // What's saved is just what was packed from each of them.
  claim before save(results, saved_folder, _) {
    saved_folder == folder and any kit_list.parse(_) returned listed {
      results.size == listed.size
        and every at, button in listed { came_from(list, button, results[at]) }
    }
  }

  // Nothing is saved before this kit's turn has come.
  claim before io.save(_, _, _) { io.Folder.lock returned _ }

  // A refused kit changes nothing, and prints nothing.
  claim never uses files except [files.read, io.Folder.open_to_edit, io.Folder.lock, save]
  claim if fails { save never called or save failed _ }
  claim before Console.print(_) { save returned _ }

  // Otherwise it's saved, and each button's report is printed.
  claim if succeeds {
    any save(results, _, _) returned _ {
      every done in results { Console.print(done.summary) called }
    }
  }

  claim before io.save(out, _, _) {
    every io.read(input, _) returned _ { overwrite.were_told_apart(input, out) }
  }

  buttons = kit_list.parse(io.read(list.path()))
  if buttons.is_empty() { fail Refusal { reason: "the list has no button" } }
  early_turn = turn_to_read(list, buttons, folder)
  outputs = Outputs.look_up(output_paths(buttons, folder))
  if outputs.would_overwrite(list.path()) {
    fail Refusal { reason: "--out would overwrite the list" }
  }

  var packed = List<Packed>()
  for index, button in buttons {
    invariant packed.size == index
      and every at, done in packed { came_from(list, buttons[at], done) }
    invariant overwrite.were_all_cleared(outputs)

    packed.push(kit_button.pack(list, button, outputs))
  }

  save(packed, folder, early_turn)
  for index, button in packed {
    invariant every done in packed[..index] { Console.print(done.summary) called }

    Console.print(button.heading)
    Console.print(button.summary)
  }

  flush_report()
}

// Keeps other kits out of the folder until the result is dropped, or this run ends. The lock is on
// the folder itself, so no file is made, and any name for the folder meets it.
fn wait_for_turn(folder: Path) -> io.Lock { io.Folder.open_to_edit(folder).lock() }

// Another kit could replace a picture that's in the folder, so then the turn begins before reading.
// Otherwise, kits can pack side by side.
fn turn_to_read(list: cli.File, buttons: [Button], folder: Path) -> io.Lock? {
  sources = buttons.flat_map(button => button.states.map(state => state.source) + button.layers)

  // A path that can't be followed, or a folder that's a file, is refused when it's used.
  inside = try sources.first_where(source => {
    io.is_within(listed_path(list, source), folder) catch _ { false }
  })

  wait_for_turn(folder) catch e {
    if e.reason is :not_folder { return none }
    if e.reason is not :missing { fail e }

    // The picture is missing too, even if another kit is about to save it.
    fail inside.refusal("{io.error(listed_path(list, inside), :missing)}")
  }
}

fn save(packed: [Packed], folder: Path, take early_turn: io.Lock?) {
  // It fails only if the disk does.
  claim fails
    == (io.make_folders failed _
      or io.Folder.open_to_edit failed _
      or io.Folder.lock failed _
      or io.save failed _)

  // It saves only sizes.csv, and each state's file under that state's name.
  claim before io.save(path, bytes, _) {
    (path == output_path(folder, sizes_name) and bytes == sizes_file(packed).bytes)
      or any button in packed {
        any file in button.files {
          path == output_path(folder, file.name) and bytes == file.bytes
        }
      }
  }

  // If it succeeds, it has saved them all.
  claim if succeeds {
    io.save(output_path(folder, sizes_name)) returned _ and every button in packed {
      every file in button.files { io.save(output_path(folder, file.name)) returned _ }
    }
  }

  io.make_folders(folder)
  _turn = early_turn else wait_for_turn(folder)
  for button in packed {
    for file in button.files { io.save(output_path(folder, file.name), file.bytes) }
  }

  io.save(output_path(folder, sizes_name), sizes_file(packed))
}

fn sizes_file(packed: [Packed]) -> Text {
  report.sizes_header
    + packed.map(button => button.files.map(file => file.sizes_line[..]).join("")).join("")
}

// Since `name` is data, a save refuses a link there, and so can't change any other file.
fn output_path(folder: Path, name: Str) -> Path { "{folder}/{name}" }

fn output_paths(buttons: [Button], folder: Path) -> List<Path> {
  claim result.has(output_path(folder, sizes_name))
  claim every button in buttons {
    every state in button.states { result.has(output_path(folder, state.file_name)) }
  }

  var paths: List<Path> = [folder, output_path(folder, sizes_name)]
  for button in buttons {
    for state in button.states { paths.push(output_path(folder, state.file_name)) }
  }

  paths
}
