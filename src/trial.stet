// Checks a panel file by drawing it through the old module, as a customer's program will.
import glue
import ./bands { Band }
import ./old_module { OldModule, Sizes }
import ./panel { Panel }
import ./picture { Dimensions, Picture }

pub type Mismatch = wrong_sizes(Sizes) | wrong_drawing(Dimensions)

Mismatch is Shown {
  fn text(self) -> LogLine {
    match self {
      :wrong_sizes(sizes) =>
        "the old module reads it as {sizes.original}, with a minimum of {sizes.minimum}"
      :wrong_drawing(size) => "the old module draws it wrongly at {size}"
    }
  }
}

// Fails unless `file` draws as it should at its original size, at its minimum size, and with the
// flexible bands of each axis doubled.
pub fn verify(file: [u8], planned: Panel, art: Picture) {
  sizes = OldModule.measure(file)
  if sizes.original != art.size() or sizes.minimum != planned.minimum_size() {
    fail Mismatch.wrong_sizes(sizes)
  }

  verify_drawing(file, art)
  verify_drawing(file, planned.stored)

  // The other axis stays at its minimum, to keep these pictures small.
  (columns, rows) = (planned.columns[..], planned.rows[..])
  verify_drawing(file, art.select(doubled_lines(columns), panel.stored_lines(rows)))
  verify_drawing(file, art.select(panel.stored_lines(columns), doubled_lines(rows)))
}

fn verify_drawing(file: [u8], expected: Picture) {
  if old_module.draw(file, expected.size()) != expected {
    fail Mismatch.wrong_drawing(expected.size())
  }
}

fn doubled_lines(axis: [Band]) -> List<Size> {
  axis.flat_map(band => {
    lines: List<Size> = List.filled_by(band.length(), offset => band.start + offset)
    if band.kind is :fixed { lines } else { lines + lines }
  })
}
