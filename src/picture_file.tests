import glue
import ./old_writer { old_panel }
import ./panel { Panel }
import ./panel_file
import ./picture { Pixel }
import ./sketches { sketch }

const button = "a-=-=-=b |xxxxxx| |xx..xx| |xx..xx| c------d"

test "a PNG, the old writer's panel and a compact panel all give the same artwork" {
  art = sketch(button)
  expect decode(png_file.encode(art)) == art
  expect decode(old_panel(art, each(0, 1, 2))) == art
  expect decode(panel_file.encode(Panel(art, none, none))) == art
}

test "a panel keeps the hidden colors of its transparent pixels" (pixels: [Pixel; 6]) {
  art = Picture { width: 3, rows: [copy pixels[..3], copy pixels[3..]] }
  expect decode(old_panel(art)).flat() == pixels[..]
}

test "a panel that's cut short is refused" {
  file = panel_file.encode(Panel(sketch(button), none, none))
  for size in 4..file.size {
    expect decode(file[..size]) fails glue.LibraryError {
      message: "it isn't a panel file, or it's damaged",
    }
  }
}
