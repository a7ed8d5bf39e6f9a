// Checks the ranges that a designer wants stretched against their button's pictures.
import ./panel { Axis, Border, Stretch, is_mark }
import ./picture { Dimensions, Picture }

pub table Reason | message: LogLine {
  past_artwork   | "the range runs past the artwork"
  in_border      | "the range reaches into the border"
  overlaps       | "the range overlaps an earlier one"
  has_ornament   | "the range holds ornament, which has to stay fixed"
  has_detail     | "the range's columns or rows aren't identical in every state, so it can't stretch"
}

// A range that's refused, by its line in the list.
pub data Misfit { line: Size, reason: Reason }

// Fails unless each range can be a stretched band in every state.
pub fn check(stretches: [Stretch], states: [Picture], layers: [Picture], border: Border?) {
  require states.size >= 1
  require every art in states { art.has_size_of(states[0]) }
  require every layer in layers { layer.has_size_of(states[0]) }
  claim succeeds == panel.can_stretch(stretches, states, layers, border)

  check_places(stretches, states[0].size(), border)
  for range in stretches {
    if layers.any(layer => has_mark(range, layer)) { fail misfit(range, :has_ornament) }
    if not states.all(art => is_plain(range, art)) { fail misfit(range, :has_detail) }
  }
}

fn check_places(stretches: [Stretch], size: Dimensions, border: Border?) {
  claim succeeds
    == (panel.have_no_overlap(stretches)
      and every range in stretches { panel.is_placed(range, size, border) })

  edges = border else Border.equal(0)
  var taken = Set<(Axis, Size)>()
  for index, range in stretches {
    (length, before, after) = match range.axis {
      :columns => (size.width, edges.left, edges.right)
      :rows => (size.height, edges.top, edges.bottom)
    }

    if range.end > length { fail misfit(range, :past_artwork) }
    if range.start < before or range.end > length - after { fail misfit(range, :in_border) }

    for at in range.start..range.end {
      invariant every place: (Axis, Size) {
        taken.has(place)
          == (is_in_any(stretches[..index], place)
            or (place.0 == range.axis and range.start <= place.1 < at))
      }

      invariant every other in stretches[..index] {
        other.axis != range.axis
          or other.end <= range.start
          or at <= other.start
          or at == range.start
      }

      if taken.has((range.axis, at)) { fail misfit(range, :overlaps) }
      taken.add((range.axis, at))
    }
  }
}

spec fn is_in_any(stretches: [Stretch], place: (Axis, Size)) -> Bool {
  any range in stretches { range.axis == place.0 and range.start <= place.1 < range.end }
}

fn has_mark(range: Stretch, layer: Picture) -> Bool {
  proved require panel.is_placed(range, layer.size(), none)
  claim result == not panel.is_unmarked(range, layer)

  match range.axis {
    :columns => layer.rows.any(row => row[range.start..range.end].any(pixel => is_mark(pixel)))
    :rows => layer.rows[range.start..range.end].any(row => row.any(pixel => is_mark(pixel)))
  }
}

fn is_plain(range: Stretch, art: Picture) -> Bool {
  proved require panel.is_placed(range, art.size(), none)
  claim result == panel.has_identical_lines(range, art)

  match range.axis {
    :columns =>
      art.rows.all(row => row[range.start..range.end].all(pixel => pixel == row[range.start]))
    :rows => art.rows[range.start..range.end].all(row => row == art.rows[range.start])
  }
}

fn misfit(range: Stretch, reason: Reason) -> Misfit { Misfit { line: range.line, reason } }
