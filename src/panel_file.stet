// Writes a panel's bytes, in the format of legacy/panel.h.
import ./bands { Band, Kind }
import ./panel { Panel }
import ./panel_format
import ./picture { Line, Picture }

pub fn encode(made: Panel) -> List<u8> {
  claim panel_format.reads_as(result, made.columns, made.rows, made.stored)
  claim never panics  // Every count and length fits in its 16 bits.

  var file = copy "PANL".bytes
  put_axis(edit file, made.columns)
  put_axis(edit file, made.rows)
  put_pixels(edit file, made.stored)
  file
}

fn put_axis(edit file: List<u8>, axis: [Band]) {
  claim (old file).is_prefix_of(file) and panel_format.reads_as_axis(file[old file.size..], axis)

  file.put_be16(u16(axis.size))
  for band in axis { put_band(edit file, band) }
}

fn put_band(edit file: List<u8>, band: Band) {
  claim (old file).is_prefix_of(file) and panel_format.reads_as_band(file[old file.size..], band)

  file.push(kind_code(band.kind))
  file.put_be16(u16(band.length()))
  file.put_be16(u16(band.stored))
}

fn put_pixels(edit file: List<u8>, stored: Picture) {
  claim (old file).is_prefix_of(file)
    and panel_format.reads_as_pixels(file[old file.size..], stored)

  for row in stored.rows { put_row(edit file, row) }
}

fn put_row(edit file: List<u8>, row: Line) {
  claim (old file).is_prefix_of(file) and panel_format.reads_as_row(file[old file.size..], row)

  for pixel in row { file.put_be32(pixel) }
}

table kind_code(kind: Kind) -> u8 {
  :fixed     => 0
  :stretched => 1
  :repeated  => 2
}
