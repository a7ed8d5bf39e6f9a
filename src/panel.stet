// Makes a compact panel from artwork, and writes it in the format of legacy/panel.h.
import ./bands { Band, Kind }
import ./picture { Dimensions, Picture, Pixel }

const max_side = 65_535  // This is the format's PANEL_MAX_SIDE.

pub type Panel {
  pub readonly columns: List<Band>,
  pub readonly rows: List<Band>,
  pub readonly stored: Picture,
}

pub type Problem =
  | wrong_artwork_size(Dimensions)
  | wrong_ornament_size(ornament: Dimensions, art: Dimensions)

Problem is Shown {
  fn text(self) -> LogLine {
    match self {
      :wrong_artwork_size(size) =>
        "the artwork is {size}, but a panel's sides are from 1 to {max_side} pixels"
      :wrong_ornament_size(ornament, art) =>
        "the ornament layer is {ornament}, but the artwork is {art}"
    }
  }
}

// `ornament` is a layer in which each pixel that isn't fully transparent is a mark.
pub fn Panel.new(art: Picture, ornament: Picture?, border: Size?) -> Panel {
  if not (1 <= art.width <= max_side and 1 <= art.rows.size <= max_side) {
    fail Problem.wrong_artwork_size(art.size())
  }

  var marked_columns = List.filled(art.width, false)
  var marked_rows = List.filled(art.rows.size, false)
  if ornament is some(layer) {
    if layer.size() != art.size() { fail Problem.wrong_ornament_size(layer.size(), art.size()) }
    marked_columns = List.filled_by(layer.width, x => layer.rows.any(row => is_mark(row[x])))
    marked_rows = layer.rows.map(row => row.any(pixel => is_mark(pixel)))
  }

  columns = bands.divide(art.columns(), marked_columns, border)
  rows = bands.divide(art.rows, marked_rows, border)
  Panel { columns, rows, stored: art.select(stored_lines(columns), stored_lines(rows)) }
}

fn is_mark(pixel: Pixel) -> Bool { (pixel & 0xff) != 0 }

pub fn stored_lines(axis: [Band]) -> List<Size> {
  var lines = List<Size>()
  for band in axis {
    lines.append(List.filled_by(band.stored, offset => band.start + offset))
  }

  lines
}

// Each band can shrink to the lines that are stored for it.
pub fn Panel.minimum_size(self) -> Dimensions { @stored.size() }

pub fn Panel.encode(self) -> List<u8> {
  var file = copy "PANL".bytes
  put_axis(edit file, @columns)
  put_axis(edit file, @rows)
  for row in @stored.rows {
    for pixel in row { file.put_be32(pixel) }
  }

  file
}

fn put_axis(edit file: List<u8>, axis: [Band]) {
  file.put_be16(u16(axis.size))
  for band in axis {
    file.push(kind_code(band.kind))
    file.put_be16(u16(band.length()))
    file.put_be16(u16(band.stored))
  }
}

table kind_code(kind: Kind) -> u8 {
  :fixed     => 0
  :stretched => 1
  :repeated  => 2
}
