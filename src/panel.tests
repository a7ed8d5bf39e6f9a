import ./sketches { sketch }

test "a panel stores each stretched line and each motif once" {
  panel = Panel(sketch("a-=-=-=b |xxxxxx| |xxxxxx| c------d"), none, none)
  expect panel.stored == sketch("a-=b |xx| c--d")
  expect panel.minimum_size() == Dimensions { width: 4, height: 3 }
}

test "the file is laid out as panel.h says" {
  expect Panel(sketch("[ababab [ababab"), none, none).encode() == concat([
    "PANL",
    [0, 2, 0, 0, 1, 0, 1, 2, 0, 6, 0, 2],
    [0, 1, 1, 0, 2, 0, 1],
    ['[', 0x10, 0x20, 0xff, 'a', 0x10, 0x20, 0xff, 'b', 0x10, 0x20, 0xff],
  ])
}

test "a mark pins its column and its row, even in plain artwork" {
  art = sketch("aaaaa aaaaa aaaaa")
  var layer = sketch("..... ..... .....")
  layer.rows[0][2] = each(0x00000001, 0x000000ff, 0xffffffff)
  layer.rows[2][0] = 0xffffff00  // This is transparent, so it isn't a mark.

  panel = Panel(art, layer, none)
  expect panel.columns.map(band => (band.kind, band.end))
    == [(:stretched, 2), (:fixed, 3), (:stretched, 5)]
  expect panel.rows.map(band => (band.kind, band.end)) == [(:fixed, 1), (:stretched, 3)]
}

test "a border is fixed at all four edges, even in plain artwork" {
  art = sketch("aaaaaaa ".repeat(6))
  panel = Panel(art, none, 2)
  expect panel.columns.map(band => (band.kind, band.end))
    == [(:fixed, 2), (:stretched, 5), (:fixed, 7)]
  expect panel.rows.map(band => (band.kind, band.end))
    == [(:fixed, 2), (:stretched, 4), (:fixed, 6)]
  expect Panel(art, none, each(3, 7, 1 << 56)).stored == art
}

test "lines that differ by one bit aren't identical" {
  art = Picture { width: 2, rows: [[0, u32(1) << each(0..32)]] }
  expect Panel(art, none, none).stored == art
}

test "sizes that don't fit are refused" {
  expect Panel(sketch("ab"), sketch("a b"), none) fails :wrong_ornament_size(_, _)
  expect Panel(sketch("a".repeat(65_536)), none, none) fails :wrong_artwork_size(_)
  expect Panel(sketch("a ".repeat(65_536)), none, none) fails :wrong_artwork_size(_)
  expect Panel(Picture { width: 3, rows: [] }, none, none) fails :wrong_artwork_size(_)
}
