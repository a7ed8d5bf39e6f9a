// Restates legacy/panel.h for claims to use. None of this runs, and it shares no code with the
// writer.
import ./bands { Band, covers }
import ./picture { Line, Picture }

// A reader that follows panel.h finds just these bands and stored pixels in `file`.
pub spec fn reads_as(file: [u8], columns: [Band], rows: [Band], stored: Picture) -> Bool {
  rows_at = 4 + 2 + 5 * columns.size
  pixels_at = rows_at + 2 + 5 * rows.size
  is_valid(columns, rows, stored)
    and pixels_at <= file.size
    and file[..4] == "PANL".bytes
    and reads_as_axis(file[4..rows_at], columns)
    and reads_as_axis(file[rows_at..pixels_at], rows)
    and reads_as_pixels(file[pixels_at..], stored)
}

pub spec fn reads_as_axis(bytes: [u8], axis: [Band]) -> Bool {
  bytes.size == 2 + 5 * axis.size
    and big_endian(bytes[..2]) == axis.size
    and every index, band in axis { reads_as_band(bytes[2 + 5 * index..7 + 5 * index], band) }
}

pub spec fn reads_as_band(bytes: [u8], band: Band) -> Bool {
  bytes.size == 5
    and (bytes[0], band.kind) is (0, :fixed) | (1, :stretched) | (2, :repeated)
    and big_endian(bytes[1..3]) == band.end - band.start
    and big_endian(bytes[3..5]) == band.stored
}

pub spec fn reads_as_pixels(bytes: [u8], stored: Picture) -> Bool {
  bytes.size == 4 * stored.width * stored.rows.size and every y, row in stored.rows {
    reads_as_row(bytes[4 * stored.width * y..4 * stored.width * (y + 1)], row)
  }
}

pub spec fn reads_as_row(bytes: [u8], row: Line) -> Bool {
  bytes.size == 4 * row.size
    and every x, pixel in row { big_endian(bytes[4 * x..4 * x + 4]) == pixel }
}

// The axis's length in the artwork.
pub spec fn original_length(axis: [Band]) -> Int { axis.sum(band => band.end - band.start) }

pub spec fn stored_length(axis: [Band]) -> Int { axis.sum(band => band.stored) }

// The axis's length when each band has shrunk as far as its kind allows.
pub spec fn smallest_length(axis: [Band]) -> Int { axis.sum(band => smallest_band_length(band)) }

pub spec fn smallest_band_length(band: Band) -> Int {
  match band.kind {
    :fixed => band.end - band.start
    :stretched => 1
    :repeated => band.stored
  }
}

// The artwork's lines that should be drawn at the smallest length.
pub spec fn lines_when_smallest(axis: [Band]) -> [Int] {
  last = axis.last() else return []
  lines_when_smallest(axis[..axis.size - 1])
    + range_list(last.start, last.start + smallest_band_length(last))
}

// The artwork's lines that should be drawn when each band that can grow has twice its length.
pub spec fn lines_when_doubled(axis: [Band]) -> [Int] {
  last = axis.last() else return []
  once = range_list(last.start, last.end)
  lines_when_doubled(axis[..axis.size - 1]) + match last.kind {
    :fixed => once
    :stretched | :repeated => once + once
  }
}

// The old module takes any other panel's file for a damaged one.
pub spec fn is_valid(columns: [Band], rows: [Band], stored: Picture) -> Bool {
  is_valid_axis(columns)
    and is_valid_axis(rows)
    and stored.width == stored_length(columns)
    and stored.rows.size == stored_length(rows)
}

spec fn is_valid_axis(axis: [Band]) -> Bool {
  1 <= original_length(axis) <= 65_535
    and covers(axis, original_length(axis))
    and every band in axis {
      if band.kind is :fixed { band.stored == band.end - band.start }
    }
}

// A file reads as only one panel, so whatever is proved of that panel is true of its file.
pub proof fn has_one_reading(
  file: [u8],
  columns: [Band],
  rows: [Band],
  stored: Picture,
  other_columns: [Band],
  other_rows: [Band],
  other_stored: Picture,
) {
  require reads_as(file, columns, rows, stored)
  require reads_as(file, other_columns, other_rows, other_stored)
  claim columns == other_columns and rows == other_rows and stored == other_stored

  rows_at = 4 + 2 + 5 * columns.size
  axis_has_one_reading(file[4..rows_at], columns, other_columns)
  pixels_at = rows_at + 2 + 5 * rows.size
  axis_has_one_reading(file[rows_at..pixels_at], rows, other_rows)
}

proof fn axis_has_one_reading(bytes: [u8], axis: [Band], other: [Band]) {
  require is_valid_axis(axis) and reads_as_axis(bytes, axis)
  require is_valid_axis(other) and reads_as_axis(bytes, other)
  claim axis == other

  prove every index in 0..axis.size { axis[index].length() == other[index].length() }
  prove every index in 0..axis.size { axis[index].start == other[index].start }
}

pub proof fn lengths_add_up(axis: [Band], size: Int) {
  require covers(axis, size)
  claim original_length(axis) == size

  if axis.last() is some(last) { lengths_add_up(axis[..axis.size - 1], last.start) }
}
