import ./sketches { sketch }

// Each range is (axis, first, last), and they're on lines 1, 2 and so on.
fn numbered(ranges: [(Axis, Size, Size)]) -> List<Stretch> {
  List.filled_by(ranges.size, at => {
    (axis, first, last) = ranges[at]
    Stretch { line: at + 1, axis, start: first, end: last + 1 }
  })
}

fn refusal(
  ranges: [(Axis, Size, Size)],
  states: [Picture],
  layers: [Picture] = [],
  border: Border? = none,
) -> (Size, Reason)? {
  check(numbered(ranges), states, layers, border) catch e { return (e.line, e.reason) }
  none
}

// These are 12 wide and 9 high.
fn flat() -> Picture { sketch("aaaaaaaaaaaa ".repeat(9)) }
fn clear() -> Picture { sketch("............ ".repeat(9)) }

test "a range may reach the artwork's edges, and no further" {
  expect refusal([(:columns, 0, 11), (:rows, 0, 8)], [flat()]) is none
  expect refusal([(:columns, 0, each(12, 1 << 55))], [flat()]) == (1, :past_artwork)
  expect refusal([(:rows, each(0, 8), 9)], [flat()]) == (1, :past_artwork)
}

test "a range may touch each edge's border, but not reach into it" {
  border = Border { left: 1, top: 2, right: 3, bottom: 4 }
  expect refusal([(:columns, 1, 8), (:rows, 2, 4)], [flat()], [], border) is none

  range: (Axis, Size, Size) = each((:columns, 0, 8), (:columns, 1, 9), (:rows, 1, 4), (:rows, 2, 5))
  expect refusal([range], [flat()], [], border) == (1, :in_border)
  expect refusal([(:rows, 3, 4)], [flat()], [], Border.equal(1 << 56)) == (1, :in_border)
}

test "of two ranges that overlap on one axis, the later is refused" {
  (first, last): (Size, Size) = each((2, 4), (7, 9), (4, 7), (5, 6), (0, 11))
  expect refusal([(:columns, 4, 7), (:rows, 4, 7), (:columns, first, last)], [flat()])
    == (3, :overlaps)
  expect refusal([(:columns, 4, 7), (:columns, 8, 9), (:columns, 2, 3)], [flat()]) is none
}

test "a range is refused for one odd pixel in any state, or one mark in any layer" {
  (picture, x, y) = (each(0..2), each(0..12), each(0..9))
  var states = [flat(), flat()], layers = [clear(), clear()]
  states[picture].rows[y][x] ^= 1
  layers[picture].rows[y][x] = 1
  layers[1 - picture].rows[4][4] = 0xffffff00  // This is transparent, so it isn't a mark.

  ranges: List<(Axis, Size, Size)> = [(:columns, 3, 6), (:rows, 4, 5)]
  line: Size? = if 3 <= x <= 6 { 1 } else if 4 <= y <= 5 { 2 } else { none }
  expect refusal(ranges, states) == line.map(at => (at, Reason.has_detail))
  expect refusal(ranges, [flat()], layers) == line.map(at => (at, Reason.has_ornament))
}

test "a motif can't be stretched" {
  expect refusal([(:columns, 0, 5)], [sketch("ababab")]) == (1, :has_detail)
}

test "a misplaced range is named before an earlier one's pixels" {
  expect refusal([(:columns, 0, 1), (:rows, 0, 2)], [sketch("ab ab")]) == (2, :past_artwork)
  expect refusal([(:columns, 0, 1), (:columns, 1, 2)], [sketch("abb")]) == (2, :overlaps)
}
