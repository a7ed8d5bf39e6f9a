import ./sketches { sketch }

test "the file is laid out as panel.h says" {
  expect encode(Panel(sketch("[ababab [ababab"), none, none)) == concat([
    "PANL",
    [0, 2, 0, 0, 1, 0, 1, 2, 0, 6, 0, 2],
    [0, 1, 1, 0, 2, 0, 1],
    ['[', 0x10, 0x20, 0xff, 'a', 0x10, 0x20, 0xff, 'b', 0x10, 0x20, 0xff],
  ])
}
