// Packs each button in a kit's list, and saves the panels only once all of them have passed.
import cli
import io
import system
import ./kit_list { Button, Name, Source }
import ./panel
import ./picture { Dimensions, Picture }
import ./picture_file
import ./report
import ./trial

const sizes_name = "sizes.csv"

pub table Refusal | message: LogLine {
  no_button       | "the list has no button"
  overwrites_list | "--out would overwrite the list"
}

// A button that's ready to save, with a file and a line of sizes.csv for each of its states.
data Packed { files: List<List<u8>>, sizes: List<Text>, summary: Text }

// A file's device and inode, which are the same by whatever name it's reached.
type Identity = (Int, Int)

pub fn pack(list: cli.File, folder: Path) {
  buttons = kit_list.parse(io.read(list.path()))
  if buttons.is_empty() { fail Refusal.no_button }
  refuse_to_overwrite(list, buttons, folder)
  packed = buttons.map(button => pack_button(list, button))

  io.make_folders(folder)
  for index, button in buttons {
    for at, state in button.states {
      io.save(output_path(folder, panel_name(button.name, state.name)), packed[index].files[at])
    }
  }

  sizes = report.sizes_header + packed.map(button => button.sizes.join("")).join("")
  io.save(output_path(folder, sizes_name), sizes)
  for button in packed { Console.print(button.summary) }
}

fn panel_name(button: Name, state: Name) -> Text { "{button}.{state}.panel" }

// Since `name` is data, a save refuses a link there, and so can't change any other file.
fn output_path(folder: Path, name: Str) -> Path { "{folder}/{name}" }

// The list is the user's own, and may name a picture anywhere.
fn picture_path(list: cli.File, source: Source) -> Path {
  is_absolute = source.path.starts_with("/")
  folder = list.setting().parent_folder()
  system.any_path(if is_absolute { "{source.path}" } else { "{folder}/{source.path}" })
}

// Each file is looked at once, since a large kit has too many pairs for `io.is_same_file`.
fn refuse_to_overwrite(list: cli.File, buttons: [Button], folder: Path) {
  var outputs = Set<Identity>()
  add_output(edit outputs, folder)
  add_output(edit outputs, output_path(folder, sizes_name))
  for button in buttons {
    for state in button.states {
      add_output(edit outputs, output_path(folder, panel_name(button.name, state.name)))
    }
  }

  if is_among(list.path(), outputs) { fail Refusal.overwrites_list }
  for button in buttons {
    for source in button.states.map(state => copy state.source) + button.layers {
      is_output = is_among(picture_path(list, source), outputs) catch e { fail source.fault("{e}") }
      if is_output { fail source.fault("--out would overwrite {source.path}") }
    }
  }
}

fn add_output(edit outputs: Set<Identity>, path: Path) {
  if io.stat(path.any_links()) is some(file) { outputs.add((file.device, file.inode)) }
}

fn is_among(path: Path, outputs: Set<Identity>) -> Bool {
  io.stat(path) is some(file) and outputs.has((file.device, file.inode))
}

fn pack_button(list: cli.File, button: Button) -> Packed {
  first = button.states[0].source
  var states: List<Picture> = [read_picture(list, first)]
  size = states[0].size()
  if not panel.fits_format(states[0]) {
    fail first.fault("{panel.Problem.wrong_artwork_size(size)}")
  }

  for state in button.states[1..] { states.push(read_matching(list, state.source, size)) }
  layers = button.layers.map(source => read_matching(list, source, size))

  panels = panel.in_step(states, layers, button.border)
  var files = List<List<u8>>(), sizes = List<Text>()
  for at, planned in panels {
    state = button.states[at]
    file = planned.encode()
    trial.verify(file, planned, states[at]) catch e {
      fail state.source.fault("the panel failed its check, and nothing was saved: {e}")
    }

    files.push(file)
    sizes.push(report.sizes_line(panel_name(button.name, state.name), planned, size))
  }

  state_names = button.states.map(state => state.name[..]).join(", ")
  summary = "{button.name}: {state_names}\n{report.describe(panels[0], size, files[0].size)}"
  Packed { files, sizes, summary }
}

fn read_matching(list: cli.File, source: Source, size: Dimensions) -> Picture {
  image = read_picture(list, source)
  if image.size() != size {
    fail source.fault("the picture is {image.size()}, but the button's first state is {size}")
  }

  image
}

fn read_picture(list: cli.File, source: Source) -> Picture {
  bytes = io.read(picture_path(list, source)) catch e { fail source.fault("{e}") }
  picture_file.decode(bytes) catch e {
    fail source.fault("can't read {source.path}: {system.unquoted_line(e.message)}")
  }
}
