// Plans a compact panel from artwork: its bands, and the pixels that it stores.
import ./bands { Band, covers, is_true_to }
import ./border { Border }
import ./panel_format { original_length, smallest_length }
import ./picture { Axis, Dimensions, Line, Picture, columns_of, lines_of }
import ./stretch { Stretch, can_stretch, follows_ranges, given_bands }

const max_side = 65_535  // This is the format's PANEL_MAX_SIDE.

pub type Panel {
  pub readonly columns: List<Band>,
  pub readonly rows: List<Band>,
  pub readonly stored: Picture,
}
  claim panel_format.is_valid(@columns, @rows, @stored)
  claim is_compact(@columns) and is_compact(@rows)

// No line is stored that isn't drawn at the smallest size.
pub spec fn is_compact(axis: [Band]) -> Bool {
  every band in axis { band.stored == panel_format.smallest_band_length(band) }
}

pub type Problem =
  | wrong_artwork_size(Dimensions)
  | wrong_ornament_size(ornament: Dimensions, art: Dimensions)

Problem is Shown {
  fn text(self) -> LogLine {
    match self {
      :wrong_artwork_size(size) =>
        "the artwork is {size}, but a panel's sides are from 1 to {max_side} pixels"
      :wrong_ornament_size(ornament, art) =>
        "the ornament layer is {ornament}, but the artwork is {art}"
    }
  }
}

// Which stored line panel.h puts at `at`, when the axis has its original length.
spec fn stored_index(axis: [Band], at: Int) -> Int {
  last = axis.last() else return 0
  earlier = axis[..axis.size - 1]
  if at < last.start { return stored_index(earlier, at) }
  earlier.sum(band => band.stored) + (at - last.start) % last.stored
}

spec fn is_fixed(axis: [Band], at: Int) -> Bool {
  every band in axis {
    if band.start <= at < band.end { band.kind is :fixed }
  }
}

spec fn has_fixed_ends(axis: [Band], size: Int, first: Int, last: Int) -> Bool {
  every at in 0..size {
    if at < first or at >= size - last { is_fixed(axis, at) }
  }
}

// The rules for a panel that was made from `art`.
pub spec fn is_panel_of(made: Panel, art: Picture) -> Bool {
  covers(made.columns, art.width)
    and covers(made.rows, art.rows.size)
    and gives_every_pixel(made, art)
    and stretches_only_identical_lines(made, art)
    // A fixed band is stored in full, and a repeated one is two or more whole copies of its motif.
    and every band in made.columns { is_true_to(band, columns_of(art)) }
    and every band in made.rows { is_true_to(band, art.rows) }
}

// At its original size, the panel gives every pixel of the artwork.
spec fn gives_every_pixel(made: Panel, art: Picture) -> Bool {
  every y in 0..art.rows.size {
    every x in 0..art.width {
      made.stored.rows.get(stored_index(made.rows, y)) is some(row)
        and row.get(stored_index(made.columns, x)) == art.rows[y][x]
    }
  }
}

spec fn stretches_only_identical_lines(made: Panel, art: Picture) -> Bool {
  every band in made.columns {
    if band.kind is :stretched {
      every x in band.start..band.end {
        every row in art.rows { row[x] == row[band.start] }
      }
    }
  }
    and every band in made.rows {
      if band.kind is :stretched {
        every y in band.start..band.end { art.rows[y] == art.rows[band.start] }
      }
    }
}

// A marked pixel is in a fixed band, both across and down.
pub spec fn has_fixed_marks(made: Panel, layer: Picture) -> Bool {
  every y in 0..layer.rows.size {
    every x in 0..layer.width {
      if layer.rows[y][x] % 256 != 0 { is_fixed(made.columns, x) and is_fixed(made.rows, y) }
    }
  }
}

// So is each line of the border, at all four edges.
pub spec fn has_fixed_border(made: Panel, art: Picture, border: Border) -> Bool {
  has_fixed_ends(made.columns, art.width, border.left, border.right)
    and has_fixed_ends(made.rows, art.rows.size, border.top, border.bottom)
}

pub fn fits_format(art: Picture) -> Bool {
  claim result == (1 <= art.width <= 65_535 and 1 <= art.rows.size <= 65_535)

  1 <= art.width <= max_side and 1 <= art.rows.size <= max_side
}

// `ornament` is a layer in which each pixel that isn't fully transparent is a mark.
pub fn Panel.new(art: Picture, ornament: Picture?, border: Size?) -> Panel {
  // Any artwork that fits the format gets a panel, so the claims below leave none out.
  claim never panics
  claim terminates
  claim succeeds
    == (1 <= art.width <= 65_535
      and 1 <= art.rows.size <= 65_535
      and if ornament is some(layer) {
        layer.width == art.width and layer.rows.size == art.rows.size
      })

  claim if succeeds { is_panel_of(result, art) }
  claim if succeeds and ornament is some(layer) { has_fixed_marks(result, layer) }
  claim if succeeds and border is some(width) { has_fixed_border(result, art, Border.equal(width)) }

  if not fits_format(art) { fail Problem.wrong_artwork_size(art.size()) }

  var layers = List<Picture>()
  if ornament is some(layer) {
    if not layer.has_size_of(art) { fail Problem.wrong_ornament_size(layer.size(), art.size()) }
    layers.push(layer)
  }

  var panels = in_step([art], layers, border.map(width => Border.equal(width)))
  panels.remove(0)
}

// Makes a panel for each state of one button. A mark in any layer is ornament in every state.
// The ranges have to have passed `stretch.check`.
pub fn in_step(
  states: [Picture],
  layers: [Picture],
  border: Border?,
  stretches: [Stretch] = [],
) -> List<Panel> {
  require states.size >= 1 and fits_format(states[0])
  require every art in states { art.has_size_of(states[0]) }
  require every layer in layers { layer.has_size_of(states[0]) }
  proved require can_stretch(stretches, states, layers, border)
  claim never panics
  claim terminates
  claim result.size == states.size

  // Bands alone decide where each drawn pixel comes from, so the states line up at every size.
  claim every made in result {
    made.columns == result[0].columns and made.rows == result[0].rows
  }

  claim every at, made in result { is_panel_of(made, states[at]) }
  claim every made in result {
    every layer in layers { has_fixed_marks(made, layer) }
  }

  claim if border is some(edges) {
    every made in result { has_fixed_border(made, states[0], edges) }
  }

  claim every made in result {
    follows_ranges(made.columns, stretches, :columns)
      and follows_ranges(made.rows, stretches, :rows)
  }

  columns = shared_bands(:columns, states, layers, border, stretches)
  rows = shared_bands(:rows, states, layers, border, stretches)
  states.map(art => cut(art, columns, rows))
}

// One axis's bands for all the states. They come from the ranges on that axis, if it has any.
fn shared_bands(
  axis: Axis,
  states: [Picture],
  layers: [Picture],
  border: Border?,
  stretches: [Stretch],
) -> List<Band> {
  proved require can_stretch(stretches, states, layers, border)
  proved require every art in states { art.has_size_of(states[0]) }
  proved require every layer in layers { layer.has_size_of(states[0]) }
  claim covers(result, states[0].size().length(axis)) and follows_ranges(result, stretches, axis)
  claim every art in states {
    every band in result { is_true_to(band, lines_of(art, axis)) }
  }

  claim every layer in layers { fixes_marks(result, layer, axis) }
  claim if border is some(edges) {
    has_fixed_ends(
      result,
      states[0].size().length(axis),
      edges.ends(axis).first,
      edges.ends(axis).last,
    )
  }

  size = states[0].size().length(axis)
  if given_bands(stretches, axis, size) is some(given) {
    proof stretch.ranges_are_plain(stretches, states, layers, border)
    return given
  }

  // Each line is taken from all the states together, so two are identical only if they are in each.
  lines = List.filled_by(size, at => states.map(art => art.line(axis, at)))
  marked = List.filled_by(size, at => layers.any(layer => layer.has_mark(axis, at)))
  bands.divide(lines, marked, border.map(edges => edges.ends(axis)))
}

spec fn fixes_marks(made: [Band], layer: Picture, axis: Axis) -> Bool {
  every y, row in layer.rows {
    every x, pixel in row {
      if pixel % 256 != 0 {
        is_fixed(made, if axis is :columns { x } else { y })
      }
    }
  }
}

// Keeps just the lines of `art` that these bands store.
fn cut(art: Picture, columns: [Band], rows: [Band]) -> Panel {
  proved require fits_format(art)
  proved require covers(columns, art.width) and covers(rows, art.rows.size)
  proved require every band in columns { is_true_to(band, columns_of(art)) }
  proved require every band in rows { is_true_to(band, art.rows) }
  claim result.columns == columns and result.rows == rows and is_panel_of(result, art)

  // A pixel is restored because its whole column and its whole row are.
  spec art_columns = columns_of(art)
  prove every x in 0..art.width { is_restored(columns, art_columns, x) } by {
    line_is_restored(columns, art_columns, art.width, x)
  }

  prove every y in 0..art.rows.size { is_restored(rows, art.rows, y) } by {
    line_is_restored(rows, art.rows, art.rows.size, y)  // The same lemma serves both axes.
  }

  proof panel_format.lengths_add_up(columns, art.width)
  proof panel_format.lengths_add_up(rows, art.rows.size)
  Panel { columns, rows, stored: art.select(stored_lines(columns), stored_lines(rows)) }
}

pub fn stored_lines(axis: [Band]) -> List<Size> {
  claim result == kept_lines(axis)
  claim if is_compact(axis) { result == panel_format.lines_when_smallest(axis) }

  var lines = List<Size>()
  for band in axis {
    lines.append(List.filled_by(band.stored, offset => band.start + offset))
  }

  lines
}

// Each band can shrink to the lines that are stored for it.
pub fn Panel.minimum_size(self) -> Dimensions {
  claim result.width == smallest_length(@columns) and result.height == smallest_length(@rows)

  // The panel never vanishes, and its original size is never too small for it.
  claim 1 <= result.width <= original_length(@columns)
    and 1 <= result.height <= original_length(@rows)

  @stored.size()
}

spec fn kept_lines(axis: [Band]) -> [Int] {
  claim result.size == axis.sum(band => band.stored)
  claim every line in result {
    any band in axis { band.start <= line < band.end }
  }

  last = axis.last() else return []
  kept_lines(axis[..axis.size - 1]) + range_list(last.start, last.start + last.stored)
}

// The stored line that's drawn at `at` is the same as the artwork's line there.
spec fn is_restored(axis: [Band], lines: [Line], at: Int) -> Bool {
  source = kept_lines(axis).get(stored_index(axis, at)) else return false
  0 <= source <= at < lines.size and lines[source] == lines[at]
}

proof fn line_is_restored(axis: [Band], lines: [Line], size: Int, at: Int) {
  require covers(axis, size) and 0 <= at < size
  require every band in axis { is_true_to(band, lines) }
  claim is_restored(axis, lines, at)

  last = axis[axis.size - 1]
  if at < last.start {
    line_is_restored(axis[..axis.size - 1], lines, last.start, at)
  }
}
