// panels pack ARTWORK --out PANEL [--ornament LAYER] [--border PIXELS]
// panels kit LIST --out FOLDER
// panels draw PANEL --out PNG [--width PIXELS] [--height PIXELS]
import cli
import io
import ./draw { PngSide }
import ./kit
import ./outcome { Outcome, was_report_printed }
import ./overwrite
import ./pack
import ./refusal { Refusal }

// Turns artwork into compact, resizable panels.
data Options { command: Command }

type Command =
  | pack(artwork: cli.File, Pack)  // find the bands of a PNG or a panel, and save a new panel
  | kit(list: cli.File, Kit)       // pack each button in a list, with its states in step
  | draw(panel: cli.File, Draw)    // draw a panel through the old module, as a PNG

data Pack {
  out: cli.File,        // the panel file to write
  ornament: cli.File?,  // a picture whose pixels mark ornament, unless they're transparent
  border: Size?,        // keep this much of each edge fixed, and don't guess at the corners
}

data Kit {
  out: cli.File,  // the folder to save the panels in
}

data Draw {
  out: cli.File,     // the PNG file to write
  width: PngSide?,   // the width to draw, if not the original
  height: PngSide?,  // the height to draw, if not the original
}

Options is cli.Cli { command as "COMMAND" }

Pack is cli.Cli {
  out as "-o --out PANEL", ornament as "--ornament LAYER", border as "--border PIXELS"
}

Kit is cli.Cli { out as "-o --out FOLDER" }

Draw is cli.Cli {
  out as "-o --out PNG", width as "--width PIXELS", height as "--height PIXELS"
}

// Files are read and written in no other way, so the claims on these calls cover them all.
claim never uses files except [
  io.read,
  io.is_same_file,
  io.is_within,
  io.stat,
  io.make_folders,
  io.Folder.open_to_edit,
  io.Folder.lock,
  io.save,
]

claim never uses io.save except [pack.run, kit.run, draw.run]
claim never uses io.make_folders except [kit.run]
claim never uses io.Folder.lock except [kit.run]

// A durable save replaces a file whole, even if the power fails.
claim before io.save(_, _, durable) { durable }

// The output has been found to be a different file from each one that was read.
claim before io.save(out, _, _) {
  every io.read(input, _) returned _ { overwrite.were_told_apart(input, out) }
}

// Only reports are printed beside a saved file, so the claims on them cover all printing.
claim never uses Stdout except [pack.run, kit.run, cli.read, cli.report, Stdout.flush]

fn run(command: Command) -> Outcome {
  match command {
    :pack(artwork, options) =>
      pack.run(artwork, options.ornament, options.border, options.out.path())
    :kit(list, options) => kit.run(list, options.out.path())
    :draw(source, options) => {
      draw.run(source, options.width, options.height, options.out.path())
      :done
    }
  }
}

fn main() -> u8 {
  // `pack` gets the command line as it was read.
  claim before pack.run(artwork, ornament, border, out) {
    any cli.read<Options>(_, _, _, _, _) returned given {
      given.command is :pack(given_artwork, pack_options)
        and identical(given_artwork, artwork)
        and identical(pack_options.ornament, ornament)
        and border == pack_options.border
        and out == pack_options.out.path()
    }
  }

  // So does `kit`.
  claim before kit.run(list, folder) {
    any cli.read<Options>(_, _, _, _, _) returned given {
      given.command is :kit(given_list, kit_options)
        and identical(given_list, list)
        and folder == kit_options.out.path()
    }
  }

  // Each command succeeds only if it has saved all of its files.
  claim if result == 0 or result == 3 {
    pack.run never failed and kit.run never failed and draw.run never failed
  }

  // Apart from --help, success is never reported unless a command ran.
  claim if result == 0 {
    cli.read<Options> failed _ or pack.run returned _ or kit.run returned _ or draw.run returned _
  }

  // 3 is just for a report that was lost after the saves.
  claim (result == 3) == ((pack.run returned _ or kit.run returned _) and not was_report_printed())

  options = cli.read<Options>("panels", reject_repeats: true) catch e { return cli.report(e) }
  outcome = run(options.command) catch e {
    return match e {
      Refusal(refusal) => io.report(1, "panels: {refusal}")
      io.Error(error) => io.report(1, "panels: {error}")
    }
  }

  match outcome {
    :done => 0
    :report_lost => io.report(3, "panels: everything was saved, but the report couldn't be printed")
  }
}
