// Packs each button in a kit's list, and saves the panels only once all of them have passed.
import cli
import io
import ./input { Input, listed_path, was_read_from }
import ./kit_list { Button, Name, Source }
import ./outcome { Outcome, flush_report }
import ./overwrite { Outputs }
import ./panel { Panel }
import ./picture { Dimensions, Picture }
import ./refusal { Refusal }
import ./report
import ./stretch
import ./trial

const sizes_name = "sizes.csv"

// A button that's ready to save, with a file and a line of sizes.csv for each of its states.
data Packed { files: List<List<u8>>, sizes: List<Text>, summary: Text }

// The files hold the panels that were planned together, from just what the button's lines give.
spec fn was_packed_as(list: cli.File, button: Button, packed: Packed) -> Bool {
  files = packed.files
  any panel.in_step(states, layers, border, stretches) returned panels {
    border == button.border
      and stretches == button.stretches
      and button.layers.size == layers.size
      and button.states.size == states.size
      and states.size == panels.size
      and panels.size == files.size
      and every at, source in button.layers { was_read_from(listed_path(list, source), layers[at]) }
      and every at, state in button.states {
        was_read_from(listed_path(list, state.source), states[at])
      }
      and every at, file in files { trial.has_passed(file, panels[at], states[at]) }
      and report.tells_sizes(packed.summary, panels[0], states[0].size())
      and packed.sizes.size == files.size
      and every at, line in packed.sizes {
        report.lists_sizes(
          line,
          panel_name(button.name, button.states[at].name),
          panels[at],
          states[0].size(),
        )
      }
  }
}

spec fn came_from(list: cli.File, button: Button, packed: Packed) -> Bool {
  any pack_button(given_list, given, _) returned made {
    identical(given_list, list) and identical(given, button) and identical(made, packed)
  }
}

pub fn run(list: cli.File, folder: Path) -> Outcome {
  // The buttons are those in the user's list.
  claim before kit_list.parse(text) {
    any io.read(path, _) returned bytes { path == list.path() and bytes == text }
  }

  // What's saved is just what was packed from each of them.
  claim before save(saved_buttons, results, saved_folder, _) {
    any kit_list.parse(_) returned listed { listed == saved_buttons }
      and saved_folder == folder
      and results.size == saved_buttons.size
      and every at, button in saved_buttons { came_from(list, button, results[at]) }
  }

  // Nothing is saved before this kit's turn has come.
  claim before io.save(_, _, _) { io.Folder.lock returned _ }

  // A refused kit changes nothing, and prints nothing.
  claim never uses files except [files.read, io.Folder.open_to_edit, io.Folder.lock, save]
  claim if fails { save never called or save failed _ }
  claim before Console.print(_) { save returned _ }

  // Otherwise it's saved, and each button's report is printed.
  claim if succeeds {
    any save(_, results, _, _) returned _ {
      every done in results { Console.print(done.summary) called }
    }
  }

  claim before io.save(out, _, _) {
    every io.read(input, _) returned _ { overwrite.were_told_apart(input, out) }
  }

  buttons = kit_list.parse(io.read(list.path()))
  if buttons.is_empty() { fail Refusal { reason: "the list has no button" } }
  early_turn = turn_to_read(list, buttons, folder)
  outputs = Outputs.look_up(output_paths(buttons, folder))
  if outputs.would_overwrite(list.path()) {
    fail Refusal { reason: "--out would overwrite the list" }
  }

  var packed = List<Packed>()
  for index, button in buttons {
    invariant packed.size == index
      and every at, done in packed { came_from(list, buttons[at], done) }
    invariant overwrite.were_all_cleared(outputs)

    packed.push(pack_button(list, button, outputs))
  }

  save(buttons, packed, folder, early_turn)
  for index, button in buttons {
    invariant every done in packed[..index] { Console.print(done.summary) called }

    Console.print("{button.name}: {button.states.map(state => state.name[..]).join(", ")}")
    Console.print(packed[index].summary)
  }

  flush_report()
}

// Keeps other kits out of the folder until the result is dropped, or this run ends. The lock is on
// the folder itself, so no file is made, and any name for the folder meets it.
fn wait_for_turn(folder: Path) -> io.Lock { io.Folder.open_to_edit(folder).lock() }

// Another kit could replace a picture that's in the folder, so then the turn begins before reading.
// Otherwise, kits can pack side by side.
fn turn_to_read(list: cli.File, buttons: [Button], folder: Path) -> io.Lock? {
  sources = buttons.flat_map(button => button.states.map(state => state.source) + button.layers)

  // A path that can't be followed, or a folder that's a file, is refused when it's used.
  inside = try sources.first_where(source => {
    io.is_within(listed_path(list, source), folder) catch _ { false }
  })

  wait_for_turn(folder) catch e {
    if e.reason is :not_folder { return none }
    if e.reason is not :missing { fail e }

    // The picture is missing too, even if another kit is about to save it.
    fail inside.refusal("{io.error(listed_path(list, inside), :missing)}")
  }
}

fn save(buttons: [Button], packed: [Packed], folder: Path, take early_turn: io.Lock?) {
  // It fails only if the disk does.
  claim fails
    == (io.make_folders failed _
      or io.Folder.open_to_edit failed _
      or io.Folder.lock failed _
      or io.save failed _)

  // It saves only sizes.csv, and each state's file under that state's name.
  claim before io.save(path, bytes, _) {
    (path == output_path(folder, sizes_name) and bytes == sizes_file(packed).bytes)
      or any index, button in buttons {
        any at, state in button.states {
          path == output_path(folder, panel_name(button.name, state.name))
            and packed.get(index) is some(done)
            and done.files.get(at) is some(file)
            and file == bytes
        }
      }
  }

  // If it succeeds, it has saved them all.
  claim if succeeds {
    io.save(output_path(folder, sizes_name)) returned _ and every button in buttons {
      every state in button.states {
        io.save(output_path(folder, panel_name(button.name, state.name))) returned _
      }
    }
  }

  io.make_folders(folder)
  _turn = early_turn else wait_for_turn(folder)
  for index, button in buttons {
    for at, state in button.states {
      io.save(output_path(folder, panel_name(button.name, state.name)), packed[index].files[at])
    }
  }

  io.save(output_path(folder, sizes_name), sizes_file(packed))
}

fn sizes_file(packed: [Packed]) -> Text {
  report.sizes_header + packed.map(button => button.sizes.join("")).join("")
}

fn panel_name(button: Name, state: Name) -> Text { "{button}.{state}.panel" }

// Since `name` is data, a save refuses a link there, and so can't change any other file.
fn output_path(folder: Path, name: Str) -> Path { "{folder}/{name}" }

fn output_paths(buttons: [Button], folder: Path) -> List<Path> {
  claim result.has(output_path(folder, sizes_name))
  claim every button in buttons {
    every state in button.states {
      result.has(output_path(folder, panel_name(button.name, state.name)))
    }
  }

  var paths: List<Path> = [folder, output_path(folder, sizes_name)]
  for button in buttons {
    for state in button.states {
      paths.push(output_path(folder, panel_name(button.name, state.name)))
    }
  }

  paths
}

fn pack_button(list: cli.File, button: Button, outputs: Outputs) -> Packed {
  claim if succeeds { overwrite.were_all_cleared(outputs) }
  claim if succeeds { was_packed_as(list, button, result) }

  first = button.states[0].source
  var states: List<Picture> = [Input.listed(list, first).read_picture(outputs)]
  size = states[0].size()
  if not panel.fits_format(states[0]) {
    fail first.refusal("{panel.Problem.wrong_artwork_size(size)}")
  }

  for index, state in button.states[1..] {
    invariant overwrite.were_all_cleared(outputs)
    invariant states.size == index + 1 and every at, art in states {
      was_read_from(listed_path(list, button.states[at].source), art)
    }

    states.push(read_matching(list, state.source, outputs, size))
  }

  var layers = List<Picture>()
  for index, source in button.layers {
    invariant overwrite.were_all_cleared(outputs)
    invariant layers.size == index
      and every at, layer in layers { was_read_from(listed_path(list, button.layers[at]), layer) }

    layers.push(read_matching(list, source, outputs, size))
  }

  stretch.check(button.stretches, states, layers, button.border) catch e {
    fail Refusal { line: e.line, reason: e.reason.message }
  }

  panels = panel.in_step(states, layers, button.border, button.stretches)
  var files = List<List<u8>>(), sizes = List<Text>()
  for at, planned in panels {
    invariant sizes.size == at and every done, line in sizes {
      report.lists_sizes(
        line,
        panel_name(button.name, button.states[done].name),
        panels[done],
        size,
      )
    }

    invariant files.size == at
      and every done, file in files { trial.has_passed(file, panels[done], states[done]) }

    state = button.states[at]
    file = trial.checked_file(planned, states[at]) catch e {
      fail state.source.refusal("the panel failed its check, and nothing was saved: {e}")
    }

    files.push(file)
    sizes.push(report.sizes_line(panel_name(button.name, state.name), planned, size))
  }

  summary = report.describe(panels[0], size, files[0].size)
  Packed { files, sizes, summary }
}

fn read_matching(list: cli.File, source: Source, outputs: Outputs, size: Dimensions) -> Picture {
  image = Input.listed(list, source).read_picture(outputs)
  if image.size() != size {
    fail source.refusal("the picture is {image.size()}, but the button's first state is {size}")
  }

  image
}
