// Makes a compact panel from artwork, and writes it in the format of legacy/panel.h.
import ./bands { Band, Kind, covers, is_true_to }
import ./panel_format { original_length, smallest_length }
import ./picture { Dimensions, Line, Picture, Pixel }

const max_side = 65_535  // This is the format's PANEL_MAX_SIDE.

pub type Panel {
  pub readonly columns: List<Band>,
  pub readonly rows: List<Band>,
  pub readonly stored: Picture,
}
  claim panel_format.is_valid(@columns, @rows, @stored)
  claim is_compact(@columns) and is_compact(@rows)

// No line is stored that isn't drawn at the smallest size.
pub spec fn is_compact(axis: [Band]) -> Bool {
  every band in axis { band.stored == panel_format.smallest_band_length(band) }
}

pub type Problem =
  | wrong_artwork_size(Dimensions)
  | wrong_ornament_size(ornament: Dimensions, art: Dimensions)

Problem is Shown {
  fn text(self) -> LogLine {
    match self {
      :wrong_artwork_size(size) =>
        "the artwork is {size}, but a panel's sides are from 1 to {max_side} pixels"
      :wrong_ornament_size(ornament, art) =>
        "the ornament layer is {ornament}, but the artwork is {art}"
    }
  }
}

// Which stored line panel.h puts at `at`, when the axis has its original length.
spec fn stored_index(axis: [Band], at: Int) -> Int {
  last = axis.last() else return 0
  earlier = axis[..axis.size - 1]
  if at < last.start { return stored_index(earlier, at) }
  earlier.sum(band => band.stored) + (at - last.start) % last.stored
}

spec fn is_fixed(axis: [Band], at: Int) -> Bool {
  every band in axis {
    if band.start <= at < band.end { band.kind is :fixed }
  }
}

spec fn has_fixed_ends(axis: [Band], size: Int, border: Int) -> Bool {
  every at in 0..min(border, size) { is_fixed(axis, at) and is_fixed(axis, size - 1 - at) }
}

// `ornament` is a layer in which each pixel that isn't fully transparent is a mark.
pub fn Panel.new(art: Picture, ornament: Picture?, border: Size?) -> Panel {
  // Any artwork that fits the format gets a panel, so the claims below leave none out.
  claim never panics
  claim terminates
  claim succeeds
    == (1 <= art.width <= 65_535
      and 1 <= art.rows.size <= 65_535
      and if ornament is some(layer) {
        layer.width == art.width and layer.rows.size == art.rows.size
      })

  claim if succeeds {
    covers(result.columns, art.width) and covers(result.rows, art.rows.size)
  }

  // At its original size, the panel gives every pixel of the artwork.
  claim if succeeds {
    every y in 0..art.rows.size {
      every x in 0..art.width {
        result.stored.rows[stored_index(result.rows, y)][stored_index(result.columns, x)]
          == art.rows[y][x]
      }
    }
  }

  // A stretched band's columns, or its rows, are identical.
  claim if succeeds {
    every band in result.columns {
      if band.kind is :stretched {
        every x in band.start..band.end {
          every row in art.rows { row[x] == row[band.start] }
        }
      }
    }
  }

  claim if succeeds {
    every band in result.rows {
      if band.kind is :stretched {
        every y in band.start..band.end { art.rows[y] == art.rows[band.start] }
      }
    }
  }

  // A fixed band is stored in full, and a repeated one is two or more whole copies of its motif.
  claim if succeeds {
    every band in result.columns { is_true_to(band, art.columns()) }
      and every band in result.rows { is_true_to(band, art.rows) }
  }

  // A marked pixel is in a fixed band, both across and down.
  claim if succeeds and ornament is some(layer) {
    every y in 0..layer.rows.size {
      every x in 0..layer.width {
        if layer.rows[y][x] % 256 != 0 { is_fixed(result.columns, x) and is_fixed(result.rows, y) }
      }
    }
  }

  // So is each line of the border, at all four edges.
  claim if succeeds and border is some(width) {
    has_fixed_ends(result.columns, art.width, width)
      and has_fixed_ends(result.rows, art.rows.size, width)
  }

  if not (1 <= art.width <= max_side and 1 <= art.rows.size <= max_side) {
    fail Problem.wrong_artwork_size(art.size())
  }

  var marked_columns = List.filled(art.width, false)
  var marked_rows = List.filled(art.rows.size, false)
  if ornament is some(layer) {
    if layer.size() != art.size() { fail Problem.wrong_ornament_size(layer.size(), art.size()) }
    marked_columns = List.filled_by(layer.width, x => layer.rows.any(row => is_mark(row[x])))
    marked_rows = layer.rows.map(row => row.any(pixel => is_mark(pixel)))
  }

  art_columns = art.columns()
  columns = bands.divide(art_columns, marked_columns, border)
  rows = bands.divide(art.rows, marked_rows, border)

  // A pixel is restored because its whole column and its whole row are.
  prove every x in 0..art.width { is_restored(columns, art_columns, x) } by {
    line_is_restored(columns, art_columns, art.width, x)
  }

  prove every y in 0..art.rows.size { is_restored(rows, art.rows, y) } by {
    line_is_restored(rows, art.rows, art.rows.size, y)  // The same lemma serves both axes.
  }

  proof panel_format.lengths_add_up(columns, art.width)
  proof panel_format.lengths_add_up(rows, art.rows.size)
  Panel { columns, rows, stored: art.select(stored_lines(columns), stored_lines(rows)) }
}

fn is_mark(pixel: Pixel) -> Bool { (pixel & 0xff) != 0 }

pub fn stored_lines(axis: [Band]) -> List<Size> {
  claim result == kept_lines(axis)
  claim if is_compact(axis) { result == panel_format.lines_when_smallest(axis) }

  var lines = List<Size>()
  for band in axis {
    lines.append(List.filled_by(band.stored, offset => band.start + offset))
  }

  lines
}

// Each band can shrink to the lines that are stored for it.
pub fn Panel.minimum_size(self) -> Dimensions {
  claim result.width == smallest_length(@columns) and result.height == smallest_length(@rows)

  // The panel never vanishes, and its original size is never too small for it.
  claim 1 <= result.width <= original_length(@columns)
    and 1 <= result.height <= original_length(@rows)

  @stored.size()
}

pub fn Panel.encode(self) -> List<u8> {
  claim panel_format.reads_as(result, @columns, @rows, @stored)
  claim never panics  // Every count and length fits in its 16 bits.

  var file = copy "PANL".bytes
  put_axis(edit file, @columns)
  put_axis(edit file, @rows)
  put_pixels(edit file, @stored)
  file
}

fn put_axis(edit file: List<u8>, axis: [Band]) {
  claim (old file).is_prefix_of(file) and panel_format.reads_as_axis(file[old file.size..], axis)

  file.put_be16(u16(axis.size))
  for band in axis { put_band(edit file, band) }
}

fn put_band(edit file: List<u8>, band: Band) {
  claim (old file).is_prefix_of(file) and panel_format.reads_as_band(file[old file.size..], band)

  file.push(kind_code(band.kind))
  file.put_be16(u16(band.length()))
  file.put_be16(u16(band.stored))
}

fn put_pixels(edit file: List<u8>, stored: Picture) {
  claim (old file).is_prefix_of(file)
    and panel_format.reads_as_pixels(file[old file.size..], stored)

  for row in stored.rows { put_row(edit file, row) }
}

fn put_row(edit file: List<u8>, row: Line) {
  claim (old file).is_prefix_of(file) and panel_format.reads_as_row(file[old file.size..], row)

  for pixel in row { file.put_be32(pixel) }
}

table kind_code(kind: Kind) -> u8 {
  :fixed     => 0
  :stretched => 1
  :repeated  => 2
}

spec fn kept_lines(axis: [Band]) -> [Int] {
  claim result.size == axis.sum(band => band.stored)
  claim every line in result {
    any band in axis { band.start <= line < band.end }
  }

  last = axis.last() else return []
  kept_lines(axis[..axis.size - 1]) + range_list(last.start, last.start + last.stored)
}

// The stored line that's drawn at `at` is the same as the artwork's line there.
spec fn is_restored(axis: [Band], lines: [Line], at: Int) -> Bool {
  source = kept_lines(axis).get(stored_index(axis, at)) else return false
  0 <= source <= at < lines.size and lines[source] == lines[at]
}

proof fn line_is_restored(axis: [Band], lines: [Line], size: Int, at: Int) {
  require covers(axis, size) and 0 <= at < size
  require every band in axis { is_true_to(band, lines) }
  claim is_restored(axis, lines, at)

  last = axis[axis.size - 1]
  if at < last.start {
    line_is_restored(axis[..axis.size - 1], lines, last.start, at)
  }
}
