import ./bands { Kind }
import ./models { model_bands_in }
import ./sketches { all_words, sketch }

test "a panel stores each stretched line and each motif once" {
  panel = Panel(sketch("a-=-=-=b |xxxxxx| |xxxxxx| c------d"), none, none)
  expect panel.stored == sketch("a-=b |xx| c--d")
  expect panel.minimum_size() == Dimensions { width: 4, height: 3 }
}

test "a mark pins its column and its row, even in plain artwork" {
  art = sketch("aaaaa aaaaa aaaaa")
  var layer = sketch("..... ..... .....")
  layer.rows[0][2] = each(0x00000001, 0x000000ff, 0xffffffff)
  layer.rows[2][0] = 0xffffff00  // This is transparent, so it isn't a mark.

  panel = Panel(art, layer, none)
  expect panel.columns.map(band => (band.kind, band.end))
    == [(:stretched, 2), (:fixed, 3), (:stretched, 5)]
  expect panel.rows.map(band => (band.kind, band.end)) == [(:fixed, 1), (:stretched, 3)]
}

test "a border is fixed at all four edges, even in plain artwork" {
  art = sketch("aaaaaaa ".repeat(6))
  panel = Panel(art, none, 2)
  expect panel.columns.map(band => (band.kind, band.end))
    == [(:fixed, 2), (:stretched, 5), (:fixed, 7)]
  expect panel.rows.map(band => (band.kind, band.end))
    == [(:fixed, 2), (:stretched, 4), (:fixed, 6)]
  expect Panel(art, none, each(3, 7, 1 << 56)).stored == art
}

test "lines that differ by one bit aren't identical" {
  art = Picture { width: 2, rows: [[0, u32(1) << each(0..32)]] }
  expect Panel(art, none, none).stored == art
}

test "sizes that don't fit are refused" {
  expect Panel(sketch("ab"), sketch("a b"), none) fails :wrong_ornament_size(_, _)
  expect Panel(sketch("a".repeat(65_536)), none, none) fails :wrong_artwork_size(_)
  expect Panel(sketch("a ".repeat(65_536)), none, none) fails :wrong_artwork_size(_)
  expect Panel(Picture { width: 3, rows: [] }, none, none) fails :wrong_artwork_size(_)
}

// Each is (kind, end, stored).
fn shape(axis: [Band]) -> List<(Kind, Int, Int)> {
  axis.map(band => (band.kind, Int(band.end), Int(band.stored)))
}

test "a motif of 2 in one state and of 3 in another repeats every 6" {
  panels = in_step([sketch("[ababababababababab]"), sketch("[cdecdecdecdecdecde]")], [], none)
  expect panels.map(made => made.stored) == [sketch("[ababab]"), sketch("[cdecde]")]
  for made in panels {
    expect shape(made.columns) == [(:fixed, 1, 1), (:repeated, 19, 6), (:fixed, 20, 1)]
  }
}

test "a detail in any one state is fixed in all of them" {
  var states = List.filled(3, sketch("aaaaa ".repeat(5)))
  states[each(0..3)].rows[2][2] = 0
  for made in in_step(states, [], none) {
    expect shape(made.columns) == [(:stretched, 2, 1), (:fixed, 3, 1), (:stretched, 5, 1)]
    expect made.rows == made.columns
  }
}

test "a mark in any layer is fixed in every state" {
  states = [sketch("aaaaaaaa aaaaaaaa aaaaaaaa"), sketch("bbbbbbbb bbbbbbbb bbbbbbbb")]
  layers = [sketch("..#..... ........ ........"), sketch("........ .....#.. ........")]
  for made in in_step(states, layers, Border.equal(0)) {
    expect made.columns.map(band => band.end) == [2, 3, 5, 6, 8]
    expect shape(made.rows) == [(:fixed, 3, 3)]
  }
}

test "each edge of a border has its own width" {
  made = in_step([sketch("aaaaaaaaa ".repeat(9))], [], Border {
    left: 1,
    top: 2,
    right: 3,
    bottom: 4,
  })[0]

  expect shape(made.columns) == [(:fixed, 1, 1), (:stretched, 6, 1), (:fixed, 9, 3)]
  expect shape(made.rows) == [(:fixed, 2, 2), (:stretched, 5, 1), (:fixed, 9, 4)]
}

test "two states have the bands that the rules in NOTES.md choose for their pairs of pixels" {
  (border, ends): (Border?, (Size, Size)?) = each((none, none), (Border.equal(1), (1, 1)))
  for pairs in all_words("abcd", 6) {
    first = sketch(pairs.replace("b", "a").replace("d", "c"))
    second = sketch(pairs.replace("c", "a").replace("d", "b"))
    upright =
      [first, second].map(art => Picture { width: 1, rows: art.flat().map(pixel => [pixel]) })
    axes = in_step([first, second], [], border).map(made => made.columns)
      + in_step(upright, [], border).map(made => made.rows)
    for axis in axes {
      flexible = axis.filter(band => band.kind is not :fixed)
      expect (pairs, flexible.map(band => (Int(band.start), Int(band.end), Int(band.stored))))
        == (pairs, model_bands_in(pairs, ends))
    }
  }
}

fn range_on(axis: Axis, start: Size, end: Size) -> Stretch { Stretch { line: 1, axis, start, end } }

test "each range is its own band, however short, at an edge or touching another" {
  states = ["a", "b"].map(color => sketch("{color.repeat(16)} ".repeat(4)))
  ranges = [
    range_on(:columns, 12, 16),
    range_on(:columns, 0, 2),
    range_on(:rows, 0, 2),
    range_on(:columns, 4, 12),
  ]
  for made in in_step(states, [], none, ranges) {
    expect shape(made.columns)
      == [(:stretched, 2, 1), (:fixed, 4, 2), (:stretched, 12, 1), (:stretched, 16, 1)]
    expect shape(made.rows) == [(:stretched, 2, 1), (:fixed, 4, 2)]
  }
}

test "beside a range nothing repeats, and the other axis has the bands that it had" {
  border: Border? = each(none, Border.equal(0), Border.equal(1))
  word = "aaabcbcbcdeeeef"
  art = Picture {
    width: word.size,
    rows: word.bytes.map(down => word.bytes.map(across => 256 * u32(down) + u32(across))),
  }

  found = in_step([art], [], border)[0]
  wide = in_step([art], [], border, [range_on(:columns, 11, 13)])[0]
  tall = in_step([art], [], border, [range_on(:rows, 11, 13)])[0]
  expect shape(wide.columns) == [(:fixed, 11, 11), (:stretched, 13, 1), (:fixed, 15, 2)]
  expect tall.rows == wide.columns
  expect wide.rows == found.rows and tall.columns == found.columns
}
