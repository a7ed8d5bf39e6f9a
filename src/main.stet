// panels pack ARTWORK --out PANEL [--ornament LAYER] [--border PIXELS]
import cli
import io
import system
import ./panel { Panel }
import ./picture { Picture }
import ./png_file
import ./report
import ./trial

// Turns artwork into compact, resizable panels.
data Options { command: Command }

type Command =
  | pack(artwork: cli.File, Pack)  // find a PNG's bands, and save it as a panel

data Pack {
  out: cli.File,        // the panel file to write
  ornament: cli.File?,  // a PNG whose pixels mark ornament, unless they're transparent
  border: Size?,        // keep this much of each edge fixed, and don't guess at the corners
}

Options is cli.Cli { command as "COMMAND" }

Pack is cli.Cli {
  out as "-o --out PANEL", ornament as "--ornament LAYER", border as "--border PIXELS"
}

type Failure { message: LogLine }

fn pack(artwork: cli.File, options: Pack) {
  refuse_to_overwrite(artwork, options.out)
  art = read_picture(artwork)
  var ornament: Picture? = none
  if options.ornament is some(layer) {
    refuse_to_overwrite(layer, options.out)
    ornament = read_picture(layer)
  }

  planned = Panel(art, ornament, options.border) catch e { fail Failure { message: "{e}" } }
  file = planned.encode()
  trial.verify(file, planned, art) catch e {
    fail Failure { message: "the panel failed its check, and wasn't saved: {e}" }
  }

  io.save(options.out.path(), file)
  Console.print(report.describe(planned, art.size(), file.size))
}

fn read_picture(file: cli.File) -> Picture {
  bytes = io.read(file.path())
  png_file.decode(bytes) catch e {
    fail Failure { message: "{file}: {system.unquoted_line(e.message)}" }
  }
}

fn refuse_to_overwrite(input: cli.File, out: cli.File) {
  if io.is_same_file(input.path(), out.path()) {
    fail Failure { message: "--out would overwrite {input}" }
  }
}

fn run(command: Command) {
  match command {
    :pack(artwork, options) => pack(artwork, options)
  }
}

fn main() -> u8 {
  options = cli.read<Options>("panels") catch e { return cli.report(e) }
  run(options.command) catch e {
    return match e {
      Failure(failure) => io.report(1, "panels: {failure.message}")
      io.Error(error) => io.report(1, "panels: {error}")
    }
  }

  0
}
