// Checks the ranges that a designer wants stretched against their button's pictures.
import ./panel { Axis, Border, Stretch, is_mark }
import ./picture { Dimensions, Picture }

pub table Reason | message: LogLine {
  past_artwork   | "the range runs past the artwork"
  in_border      | "the range reaches into the border"
  overlaps       | "the range overlaps an earlier one"
  has_ornament   | "the range holds ornament, which has to stay fixed"
  has_detail     | "the range's columns or rows aren't identical in every state, so it can't stretch"
}

// A range that's refused, by its line in the list.
pub data Misfit { line: Size, reason: Reason }

// Fails unless each range can be a stretched band in every state.
pub fn check(stretches: [Stretch], states: [Picture], layers: [Picture], border: Border?) {
  require states.size >= 1
  require every art in states { art.has_size_of(states[0]) }
  require every layer in layers { layer.has_size_of(states[0]) }

  check_places(stretches, states[0].size(), border)
  for range in stretches {
    if layers.any(layer => has_mark(range, layer)) { fail misfit(range, :has_ornament) }
    if not states.all(art => is_plain(range, art)) { fail misfit(range, :has_detail) }
  }
}

fn check_places(stretches: [Stretch], size: Dimensions, border: Border?) {
  edges = border else Border.equal(0)
  var taken = Set<(Axis, Size)>()
  for range in stretches {
    (length, before, after) = match range.axis {
      :columns => (size.width, edges.left, edges.right)
      :rows => (size.height, edges.top, edges.bottom)
    }

    if range.end > length { fail misfit(range, :past_artwork) }
    if range.start < before or range.end > length - after { fail misfit(range, :in_border) }
    for at in range.start..range.end {
      if taken.has((range.axis, at)) { fail misfit(range, :overlaps) }
      taken.add((range.axis, at))
    }
  }
}

fn has_mark(range: Stretch, layer: Picture) -> Bool {
  match range.axis {
    :columns => layer.rows.any(row => row[range.start..range.end].any(pixel => is_mark(pixel)))
    :rows => layer.rows[range.start..range.end].any(row => row.any(pixel => is_mark(pixel)))
  }
}

fn is_plain(range: Stretch, art: Picture) -> Bool {
  match range.axis {
    :columns =>
      art.rows.all(row => row[range.start..range.end].all(pixel => pixel == row[range.start]))
    :rows => art.rows[range.start..range.end].all(row => row == art.rows[range.start])
  }
}

fn misfit(range: Stretch, reason: Reason) -> Misfit { Misfit { line: range.line, reason } }
