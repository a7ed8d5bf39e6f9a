// The `draw` command, which saves a PNG of a panel as the old module draws it.
import cli
import io
import system
import ./input { Input }
import ./old_module { OldModule }
import ./overwrite { Outputs }
import ./picture { Dimensions }
import ./png_file
import ./refusal { Refusal }

pub type PngSide = Int where 1 <= it <= 0x7fff_ffff

// A side that isn't given keeps its original length.
pub fn run(source: cli.File, width: PngSide?, height: PngSide?, out: Path) {
  claim if succeeds { io.save(out) returned _ }

  given = Input.argument(source)
  file = given.read_bytes(Outputs.one(out))
  sizes = OldModule.measure(file) catch e { fail given.undecodable(e) }

  size = Dimensions {
    width: width else sizes.original.width,
    height: height else sizes.original.height,
  }

  png = png_file.encode(old_module.draw(file, size)) catch e {
    why = system.unquoted_line(e.message)
    fail Refusal { reason: "can't draw {source} (minimum {sizes.minimum}) at {size}: {why}" }
  }

  io.save(out, png)
}
