// Packs one of a kit's buttons, and saves nothing.
import cli
import ./input { Input, listed_path, was_read_from }
import ./kit_list { Button, Source, State }
import ./overwrite { Outputs }
import ./panel { Panel }
import ./picture { Dimensions, Picture }
import ./refusal { Refusal }
import ./report
import ./stretch
import ./trial

// One state's panel, and its line of sizes.csv.
pub data PanelFile { name: Text, bytes: List<u8>, sizes_line: Text }

// A button that's ready to save, and the two parts of its report.
pub data Packed { files: List<PanelFile>, heading: Text, summary: Text }

// It has the state's name and that panel, which has passed its check against the state's artwork.
spec fn is_file_of(file: PanelFile, state: State, made: Panel, art: Picture) -> Bool {
  file.name == state.file_name
    and trial.has_passed(file.bytes, made, art)
    and report.lists_sizes(file.sizes_line, file.name, made, art.size())
}

// The files hold the panels that were planned together, from just what the button's lines give.
spec fn was_packed_as(list: cli.File, button: Button, packed: Packed) -> Bool {
  any panel.in_step(states, layers, border, stretches) returned panels {
    border == button.border
      and stretches == button.stretches
      and button.layers.size == layers.size
      and button.states.size == states.size
      and states.size == panels.size
      and panels.size == packed.files.size
      and every at, source in button.layers { was_read_from(listed_path(list, source), layers[at]) }
      and every at, state in button.states {
        was_read_from(listed_path(list, state.source), states[at])
      }
      and every at, file in packed.files {
        is_file_of(file, button.states[at], panels[at], states[at])
      }
      and report.tells_sizes(packed.summary, panels[0], states[0].size())
  }
}

pub fn pack(list: cli.File, button: Button, outputs: Outputs) -> Packed {
  claim if succeeds { overwrite.were_all_cleared(outputs) }
  claim if succeeds { was_packed_as(list, button, result) }

  states = read_states(list, button, outputs)
  size = states[0].size()
  layers = read_matching(list, button.layers, outputs, size)
  stretch.check(button.stretches, states, layers, button.border) catch e {
    fail Refusal { line: e.line, reason: e.reason.message }
  }

  panels = panel.in_step(states, layers, button.border, button.stretches)
  files = panel_files(button.states, panels, states)
  heading = "{button.name}: {button.states.map(state => state.name[..]).join(", ")}"
  summary = report.describe(panels[0], size, files[0].bytes.size)
  Packed { files, heading, summary }
}

// The first state sets the button's size.
fn read_states(list: cli.File, button: Button, outputs: Outputs) -> List<Picture> {
  claim if succeeds { overwrite.were_all_cleared(outputs) }
  claim if succeeds {
    result.size == button.states.size and panel.fits_format(result[0]) and every at, art in result {
      art.has_size_of(result[0]) and was_read_from(listed_path(list, button.states[at].source), art)
    }
  }

  source = button.states[0].source
  first = Input.listed(list, source).read_picture(outputs)
  if not panel.fits_format(first) {
    fail source.refusal("{panel.Problem.wrong_artwork_size(first.size())}")
  }

  others = button.states[1..].map(state => state.source)
  var states = read_matching(list, others, outputs, first.size())
  states.insert(0, first)
  states
}

fn read_matching(
  list: cli.File,
  sources: [Source],
  outputs: Outputs,
  size: Dimensions,
) -> List<Picture> {
  claim if succeeds { overwrite.were_all_cleared(outputs) }
  claim if succeeds {
    result.size == sources.size and are_read_from(list, sources, size, result)
  }

  var images = List<Picture>()
  for index, source in sources {
    invariant overwrite.were_all_cleared(outputs)
    invariant images.size == index and are_read_from(list, sources, size, images)

    image = Input.listed(list, source).read_picture(outputs)
    if image.size() != size {
      fail source.refusal("the picture is {image.size()}, but the button's first state is {size}")
    }

    images.push(image)
  }

  images
}

spec fn are_read_from(
  list: cli.File,
  sources: [Source],
  size: Dimensions,
  images: [Picture],
) -> Bool {
  images.size <= sources.size and every at, image in images {
    image.size() == size and was_read_from(listed_path(list, sources[at]), image)
  }
}

fn panel_files(states: [State], panels: [Panel], artwork: [Picture]) -> List<PanelFile> {
  require panels.size == states.size and artwork.size == states.size
  claim if succeeds {
    result.size == states.size
      and every at, file in result { is_file_of(file, states[at], panels[at], artwork[at]) }
  }

  var files = List<PanelFile>()
  for at, state in states {
    invariant files.size == at
      and every done, file in files { is_file_of(file, states[done], panels[done], artwork[done]) }

    bytes = trial.checked_file(panels[at], artwork[at]) catch e {
      fail state.source.refusal("the panel failed its check, and nothing was saved: {e}")
    }

    sizes_line = report.sizes_line(state.file_name, panels[at], artwork[at].size())
    files.push(PanelFile { name: state.file_name, bytes, sizes_line })
  }

  files
}
