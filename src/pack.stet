// The `pack` command, which saves one picture as one panel.
import cli
import io
import ./input { Input, was_read_from }
import ./outcome { Outcome, flush_report }
import ./overwrite { Outputs }
import ./panel { Panel }
import ./picture { Picture }
import ./refusal { Refusal }
import ./report
import ./trial

const standard_output: Path = "/dev/stdout"

// There's an ornament layer just if the user named one, and it's from that file.
spec fn is_layer_from(ornament: cli.File?, layer: Picture?) -> Bool {
  match ornament {
    some(file) => layer is some(image) and was_read_from(file.path(), image)
    none => layer is none
  }
}

// The sizes that the user is told are those of the panel that has been saved.
spec fn tells_saved_sizes(text: [u8]) -> Bool {
  any trial.verify(checked, made, given_art) returned _ {
    io.save(data: checked) returned _ and report.tells_sizes(text, made, given_art.size())
  }
}

pub fn run(artwork: cli.File, ornament: cli.File?, border: Size?, out: Path) -> Outcome {
  // The bytes that are saved hold the panel that was planned from the user's inputs, and have
  // passed the old module's check against those.
  claim before io.save(_, saved, _) {
    any Panel.new(given_art, given_layer, given_border) returned made {
      was_read_from(artwork.path(), given_art)
        and is_layer_from(ornament, given_layer)
        and given_border == border
        and trial.has_passed(saved, made, given_art)
    }
  }

  claim before io.save(path, _, _) { path == out }
  claim io.save.calls.size <= 1

  claim before Console.print(text) { tells_saved_sizes(text) }
  claim before Stderr.write(text) { tells_saved_sizes(text) }
  claim if succeeds {
    io.save returned _ and (Console.print called or Stderr.write called)
  }

  // Nothing is printed onto the end of the panel.
  claim never uses Stdout except [Console.print, Stdout.flush]
  claim before Console.print(_) { io.is_same_file(out, standard_output) returned false }

  outputs = Outputs.one(out)
  art = Input.argument(artwork).read_picture(outputs)
  var layer: Picture? = none
  if ornament is some(layer_file) { layer = Input.argument(layer_file).read_picture(outputs) }

  planned = Panel(art, layer, border) catch e { fail Refusal { reason: "{e}" } }
  file = trial.checked_file(planned, art) catch e {
    fail Refusal { reason: "the panel failed its check, and wasn't saved: {e}" }
  }

  is_output_taken = io.is_same_file(out, standard_output)
  io.save(out, file)
  summary = report.describe(planned, art.size(), file.size)
  if is_output_taken {
    return if Stderr.write("{summary}\n") is :done { :done } else { :report_lost }
  }

  Console.print(summary)
  flush_report()
}
