// panels pack ARTWORK --out PANEL [--ornament LAYER] [--border PIXELS]
// panels kit LIST --out FOLDER
// panels draw PANEL --out PNG [--width PIXELS] [--height PIXELS]
import cli
import io
import system
import ./input { Input, was_read_from }
import ./kit
import ./old_module { OldModule }
import ./overwrite { Outputs }
import ./panel { Panel }
import ./panel_format
import ./picture { Dimensions, Picture }
import ./png_file
import ./refusal { Refusal }
import ./report
import ./trial

// Turns artwork into compact, resizable panels.
data Options { command: Command }

type Command =
  | pack(artwork: cli.File, Pack)  // find the bands of a PNG or a panel, and save a new panel
  | kit(list: cli.File, Kit)       // pack each button in a list, with its states in step
  | draw(panel: cli.File, Draw)    // draw a panel through the old module, as a PNG

data Pack {
  out: cli.File,        // the panel file to write
  ornament: cli.File?,  // a picture whose pixels mark ornament, unless they're transparent
  border: Size?,        // keep this much of each edge fixed, and don't guess at the corners
}

data Kit {
  out: cli.File,  // the folder to save the panels in
}

data Draw {
  out: cli.File,     // the PNG file to write
  width: PngSide?,   // the width to draw, if not the original
  height: PngSide?,  // the height to draw, if not the original
}

type PngSide = Int where 1 <= it <= 0x7fff_ffff

Options is cli.Cli { command as "COMMAND" }

Pack is cli.Cli {
  out as "-o --out PANEL", ornament as "--ornament LAYER", border as "--border PIXELS"
}

Kit is cli.Cli { out as "-o --out FOLDER" }

Draw is cli.Cli {
  out as "-o --out PNG", width as "--width PIXELS", height as "--height PIXELS"
}

const standard_output: Path = "/dev/stdout"

// How a command ends once it has saved all of its files.
type Outcome = done | report_lost

// Files are read and written in no other way, so the claims on these calls cover them all.
claim never uses files except [
  io.read,
  io.is_same_file,
  io.is_within,
  io.stat,
  io.make_folders,
  io.Folder.open_to_edit,
  io.Folder.lock,
  io.save,
]

claim never uses io.save except [pack, kit.pack, draw]
claim never uses io.make_folders except [kit.pack]
claim never uses io.Folder.lock except [kit.pack]

// A durable save replaces a file whole, even if the power fails.
claim before io.save(_, _, durable) { durable }

// The output has been found to be a different file from each one that was read.
claim before io.save(out, _, _) {
  every io.read(input, _) returned _ { overwrite.were_told_apart(input, out) }
}

// Only reports are printed beside a saved file, so the claims on them cover all printing.
claim never uses Stdout except [pack, kit.pack, cli.read, cli.report, Stdout.flush]

// These are the artwork, the ornament layer and the border that the user gave.
spec fn were_given(
  artwork: cli.File,
  options: Pack,
  art: Picture,
  ornament: Picture?,
  border: Size?,
) -> Bool {
  was_read_from(artwork.path(), art) and border == options.border and match options.ornament {
    some(file) => ornament is some(layer) and was_read_from(file.path(), layer)
    none => ornament is none
  }
}

// The sizes that the user is told are those of the panel that has been saved.
spec fn tells_saved_sizes(text: [u8]) -> Bool {
  any trial.verify(checked, made, given_art) returned _ {
    io.save(data: checked) returned _ and report.tells_sizes(text, made, given_art.size())
  }
}

fn pack(artwork: cli.File, options: Pack) -> Outcome {
  // The bytes that are saved are those that passed the old module's check.
  claim before io.save(_, saved, _) { trial.verify(file: saved) returned _ }

  // They hold the panel that was planned from the user's inputs, and were checked against those.
  claim before io.save(_, saved, _) {
    any Panel.new(given_art, given_ornament, given_border) returned made {
      were_given(artwork, options, given_art, given_ornament, given_border)
        and panel_format.reads_as(saved, made.columns, made.rows, made.stored)
        and trial.verify(saved, made, given_art) returned _
    }
  }

  claim before io.save(path, _, _) { path == options.out.path() }
  claim io.save.calls.size <= 1

  claim before Console.print(text) { tells_saved_sizes(text) }
  claim before Stderr.write(text) { tells_saved_sizes(text) }
  claim if succeeds {
    io.save returned _ and (Console.print called or Stderr.write called)
  }

  // Nothing is printed onto the end of the panel.
  claim never uses Stdout except [Console.print, Stdout.flush]
  claim before Console.print(_) {
    io.is_same_file(options.out.path(), standard_output) returned false
  }

  outputs = Outputs.one(options.out.path())
  art = Input.argument(artwork).read_picture(outputs)
  var ornament: Picture? = none
  if options.ornament is some(layer) { ornament = Input.argument(layer).read_picture(outputs) }

  planned = Panel(art, ornament, options.border) catch e { fail Refusal { reason: "{e}" } }
  file = planned.encode()
  trial.verify(file, planned, art) catch e {
    fail Refusal { reason: "the panel failed its check, and wasn't saved: {e}" }
  }

  is_output_taken = io.is_same_file(options.out.path(), standard_output)
  io.save(options.out.path(), file)
  summary = report.describe(planned, art.size(), file.size)
  if is_output_taken {
    return if Stderr.write("{summary}\n") is :done { :done } else { :report_lost }
  }

  Console.print(summary)
  flush_report()
}

fn flush_report() -> Outcome {
  if Stdout.flush() is :done { :done } else { :report_lost }
}

fn draw(source: cli.File, options: Draw) {
  claim if succeeds { io.save(options.out.path()) returned _ }

  panel_file = Input.argument(source)
  file = panel_file.read_bytes(Outputs.one(options.out.path()))
  sizes = OldModule.measure(file) catch e { fail panel_file.undecodable(e) }

  size = Dimensions {
    width: options.width else sizes.original.width,
    height: options.height else sizes.original.height,
  }

  png = png_file.encode(old_module.draw(file, size)) catch e {
    why = system.unquoted_line(e.message)
    fail Refusal { reason: "can't draw {source} (minimum {sizes.minimum}) at {size}: {why}" }
  }

  io.save(options.out.path(), png)
}

fn run(command: Command) -> Outcome {
  match command {
    :pack(artwork, options) => pack(artwork, options)
    :kit(list, options) => {
      kit.pack(list, options.out.path())
      flush_report()
    }
    :draw(source, options) => {
      draw(source, options)
      :done
    }
  }
}

// Standard output is buffered, so only a flush shows that the report got out.
spec fn was_report_printed() -> Bool { Stdout.flush returned :done or Stderr.write returned :done }

fn main() -> u8 {
  // `pack` gets the command line as it was read.
  claim before pack(artwork, pack_options) {
    any cli.read<Options>(_, _, _, _, _) returned given {
      identical(given.command, :pack(artwork, pack_options))
    }
  }

  // So does `kit`.
  claim before kit.pack(list, folder) {
    any cli.read<Options>(_, _, _, _, _) returned given {
      given.command is :kit(given_list, kit_options)
        and identical(given_list, list)
        and folder == kit_options.out.path()
    }
  }

  // Each command succeeds only if it has saved all of its files.
  claim if result == 0 or result == 3 {
    pack never failed and kit.pack never failed and draw never failed
  }

  // Apart from --help, success is never reported unless a command ran.
  claim if result == 0 {
    cli.read<Options> failed _ or pack returned _ or kit.pack returned _ or draw returned _
  }

  // 3 is just for a report that was lost after the saves.
  claim (result == 3) == ((pack returned _ or kit.pack returned _) and not was_report_printed())

  options = cli.read<Options>("panels", reject_repeats: true) catch e { return cli.report(e) }
  outcome = run(options.command) catch e {
    return match e {
      Refusal(refusal) => io.report(1, "panels: {refusal}")
      io.Error(error) => io.report(1, "panels: {error}")
    }
  }

  match outcome {
    :done => 0
    :report_lost => io.report(3, "panels: everything was saved, but the report couldn't be printed")
  }
}
