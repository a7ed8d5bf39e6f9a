// The ranges that a designer wants stretched: when they're allowed, and the bands that they make.
import ./bands { Band, covers }
import ./border { Border }
import ./panel_format
import ./picture { Axis, Dimensions, Picture, is_mark, lines_of }

// The columns or rows in start..end, which this line of a kit's list makes one stretched band.
pub data Stretch { line: Size, axis: Axis, start: Size, end: Size } where start + 2 <= end

// The range is inside the artwork, and clear of the border.
spec fn is_placed(range: Stretch, size: Dimensions, border: Border?) -> Bool {
  match range.axis {
    :columns => range.end <= size.width
      and if border is some(edges) {
        edges.left <= range.start and range.end <= size.width - edges.right
      }
    :rows => range.end <= size.height
      and if border is some(edges) {
        edges.top <= range.start and range.end <= size.height - edges.bottom
      }
  }
}

spec fn have_no_overlap(stretches: [Stretch]) -> Bool {
  every later, range in stretches {
    every earlier in 0..later {
      other = stretches[earlier]
      other.axis != range.axis or other.end <= range.start or range.end <= other.start
    }
  }
}

spec fn has_identical_lines(range: Stretch, art: Picture) -> Bool {
  match range.axis {
    :columns => range.end <= art.width and every row in art.rows {
      every x in range.start..range.end { row[x] == row[range.start] }
    }
    :rows => range.end <= art.rows.size
      and every y in range.start..range.end { art.rows[y] == art.rows[range.start] }
  }
}

spec fn is_unmarked(range: Stretch, layer: Picture) -> Bool {
  every y, row in layer.rows {
    every x, pixel in row {
      at = if range.axis is :columns { x } else { y }
      if range.start <= at < range.end { pixel % 256 == 0 }
    }
  }
}

// Each range can be a stretched band without breaking a rule for any state's
pub spec fn can_stretch(
  stretches: [Stretch],
  states: [Picture],
  layers: [Picture],
  border: Border?,
) -> Bool {
  states.size >= 1 and have_no_overlap(stretches) and every range in stretches {
    is_placed(range, states[0].size(), border)
      and every art in states { has_identical_lines(range, art) }
      and every layer in layers { is_unmarked(range, layer) }
  }
}

spec fn is_band_of(band: Band, range: Stretch) -> Bool {
  band.kind is :stretched and band.start == range.start and band.end == range.end
}

// Each range on this axis is one stretched band. If it has any, nothing else grows or shrinks.
pub spec fn follows_ranges(made: [Band], stretches: [Stretch], axis: Axis) -> Bool {
  every range in stretches {
    if range.axis == axis {
      any band in made { is_band_of(band, range) } and every band in made {
        band.kind is :fixed
          or any given in stretches { given.axis == axis and is_band_of(band, given) }
      }
    }
  }
}

pub table Reason | message: LogLine {
  past_artwork   | "the range runs past the artwork"
  in_border      | "the range reaches into the border"
  overlaps       | "the range overlaps an earlier one"
  has_ornament   | "the range holds ornament, which has to stay fixed"
  has_detail     | "the range's columns or rows aren't identical in every state, so it can't stretch"
}

// A range that's refused, by its line in the list.
pub data Misfit { line: Size, reason: Reason }

// Fails unless each range can be a stretched band in every state.
pub fn check(stretches: [Stretch], states: [Picture], layers: [Picture], border: Border?) {
  require states.size >= 1
  require every art in states { art.has_size_of(states[0]) }
  require every layer in layers { layer.has_size_of(states[0]) }
  claim succeeds == can_stretch(stretches, states, layers, border)

  check_places(stretches, states[0].size(), border)
  for range in stretches {
    if layers.any(layer => has_mark(range, layer)) { fail misfit(range, :has_ornament) }
    if not states.all(art => is_plain(range, art)) { fail misfit(range, :has_detail) }
  }
}

fn check_places(stretches: [Stretch], size: Dimensions, border: Border?) {
  claim succeeds
    == (have_no_overlap(stretches) and every range in stretches { is_placed(range, size, border) })

  edges = border else Border.equal(0)
  var taken = Set<(Axis, Size)>()
  for index, range in stretches {
    (length, ends) = (size.length(range.axis), edges.ends(range.axis))
    if range.end > length { fail misfit(range, :past_artwork) }
    if range.start < ends.first or range.end > length - ends.last { fail misfit(range, :in_border) }

    for at in range.start..range.end {
      invariant every place: (Axis, Size) {
        taken.has(place)
          == (is_in_any(stretches[..index], place)
            or (place.0 == range.axis and range.start <= place.1 < at))
      }

      invariant every other in stretches[..index] {
        other.axis != range.axis
          or other.end <= range.start
          or at <= other.start
          or at == range.start
      }

      if taken.has((range.axis, at)) { fail misfit(range, :overlaps) }
      taken.add((range.axis, at))
    }
  }
}

spec fn is_in_any(stretches: [Stretch], place: (Axis, Size)) -> Bool {
  any range in stretches { range.axis == place.0 and range.start <= place.1 < range.end }
}

fn has_mark(range: Stretch, layer: Picture) -> Bool {
  proved require is_placed(range, layer.size(), none)
  claim result == not is_unmarked(range, layer)

  match range.axis {
    :columns => layer.rows.any(row => row[range.start..range.end].any(pixel => is_mark(pixel)))
    :rows => layer.rows[range.start..range.end].any(row => row.any(pixel => is_mark(pixel)))
  }
}

fn is_plain(range: Stretch, art: Picture) -> Bool {
  proved require is_placed(range, art.size(), none)
  claim result == has_identical_lines(range, art)

  match range.axis {
    :columns =>
      art.rows.all(row => row[range.start..range.end].all(pixel => pixel == row[range.start]))
    :rows => art.rows[range.start..range.end].all(row => row == art.rows[range.start])
  }
}

fn misfit(range: Stretch, reason: Reason) -> Misfit { Misfit { line: range.line, reason } }

// Returns none if the designer gave no range on this axis.
pub fn given_bands(stretches: [Stretch], axis: Axis, size: Size) -> List<Band>? {
  proved require have_no_overlap(stretches)
  proved require every range in stretches {
    if range.axis == axis { range.end <= size }
  }

  claim (result is none) == every range in stretches { range.axis != axis }
  claim if result is some(made) { covers(made, size) and follows_ranges(made, stretches, axis) }
  claim if result is some(made) {
    every band in made {
      band.end <= size and band.stored == panel_format.smallest_band_length(band)
    }
  }

  given = stretches.filter(range => range.axis == axis).map(range => range.band())
  if given.is_empty() { none } else { bands.fill_with_fixed(given, size) }
}

fn Stretch.band(self) -> Band {
  Band { kind: :stretched, start: @start, end: @end, stored: 1 }
}

// Columns that match in every row are identical, as rows that match are.
pub proof fn ranges_are_plain(
  stretches: [Stretch],
  states: [Picture],
  layers: [Picture],
  border: Border?,
) {
  require can_stretch(stretches, states, layers, border)
  claim every art in states {
    every range in stretches {
      lines = lines_of(art, range.axis)
      range.end <= lines.size
        and every at in range.start..range.end { lines[at] == lines[range.start] }
    }
  }
}
