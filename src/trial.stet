// Checks a panel file by drawing it through the old module, as a customer's program will.
import glue
import ./bands { Band }
import ./old_module { OldModule, Sizes }
import ./panel { Panel }
import ./panel_file
import ./panel_format { lines_when_doubled, lines_when_smallest, smallest_length }
import ./picture { Dimensions, Picture, Pixel }

pub type Mismatch = wrong_sizes(Sizes) | wrong_drawing(Dimensions)

Mismatch is Shown {
  fn text(self) -> LogLine {
    match self {
      :wrong_sizes(sizes) =>
        "the old module reads it as {sizes.original}, with a minimum of {sizes.minimum}"
      :wrong_drawing(size) => "the old module draws it wrongly at {size}"
    }
  }
}

// The old module has drawn `file` as the columns `xs` and the rows `ys` of `art`, pixel for pixel.
spec fn was_drawn_as(file: [u8], art: Picture, xs: [Int], ys: [Int]) -> Bool {
  any OldModule.draw_pixels(drawn, width, height) returned pixels {
    drawn == file and width == xs.size and height == ys.size and shows(pixels, art, xs, ys)
  }
}

spec fn shows(pixels: [Pixel], art: Picture, xs: [Int], ys: [Int]) -> Bool {
  pixels.size == xs.size * ys.size and every down, y in ys {
    every across, x in xs {
      0 <= y < art.rows.size
        and 0 <= x < art.width
        and pixels.get(down * xs.size + across) == art.rows[y][x]
    }
  }
}

// `file` holds that panel, and has passed the old module's check against that artwork.
pub spec fn has_passed(file: [u8], made: Panel, art: Picture) -> Bool {
  panel_format.reads_as(file, made.columns, made.rows, made.stored)
    and verify(file, made, art) returned _
}

// Returns the bytes to save for a panel that was planned from `art`, if they pass.
pub fn checked_file(planned: Panel, art: Picture) -> List<u8> {
  claim if succeeds { has_passed(result, planned, art) }

  file = panel_file.encode(planned)
  verify(file, planned, art)
  file
}

// Fails unless `file` draws as it should at its original size, at its minimum size, and with the
// flexible bands of each axis doubled.
fn verify(file: [u8], planned: Panel, art: Picture) {
  claim if succeeds {
    any OldModule.measure(measured) returned answer {
      measured == file
        and answer.original.width == art.width
        and answer.original.height == art.rows.size
        and answer.minimum.width == smallest_length(planned.columns)
        and answer.minimum.height == smallest_length(planned.rows)
    }
  }

  claim if succeeds {
    was_drawn_as(file, art, range_list(0, art.width), range_list(0, art.rows.size))
  }

  claim if succeeds {
    was_drawn_as(file, art, lines_when_smallest(planned.columns), lines_when_smallest(planned.rows))
  }

  claim if succeeds {
    was_drawn_as(file, art, lines_when_doubled(planned.columns), lines_when_smallest(planned.rows))
  }

  claim if succeeds {
    was_drawn_as(file, art, lines_when_smallest(planned.columns), lines_when_doubled(planned.rows))
  }

  sizes = OldModule.measure(file)
  if sizes.original != art.size() or sizes.minimum != planned.minimum_size() {
    fail Mismatch.wrong_sizes(sizes)
  }

  verify_drawing(file, art)

  // While one axis is doubled, the other stays at its minimum, to keep the picture small.
  (columns, rows) = (panel.stored_lines(planned.columns), panel.stored_lines(planned.rows))
  verify_lines(file, art, columns, rows)
  verify_lines(file, art, doubled_lines(planned.columns), rows)
  verify_lines(file, art, columns, doubled_lines(planned.rows))
}

fn verify_lines(file: [u8], art: Picture, xs: [Size], ys: [Size]) {
  claim if succeeds { was_drawn_as(file, art, xs, ys) }

  verify_drawing(file, art.select(xs, ys))
}

fn verify_drawing(file: [u8], expected: Picture) {
  claim if succeeds {
    was_drawn_as(file, expected, range_list(0, expected.width), range_list(0, expected.rows.size))
  }

  if old_module.draw(file, expected.size()) != expected {
    fail Mismatch.wrong_drawing(expected.size())
  }
}

fn doubled_lines(axis: [Band]) -> List<Size> {
  claim result == lines_when_doubled(axis)

  axis.flat_map(band => {
    lines: List<Size> = List.filled_by(band.length(), offset => band.start + offset)
    if band.kind is :fixed { lines } else { lines + lines }
  })
}
