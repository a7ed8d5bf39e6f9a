import ./sketches { sketch, sketch_columns, sketch_line }

expect "{sketch("abc def").size()}" == "3x2"
expect sketch("abc def").flat() == sketch_line("abcdef")
expect sketch_columns("abc def") == sketch("ad be cf").rows
expect sketch("abc def").select([2, 0, 0], [1]) == sketch("fdd")

expect Picture.from_flat(Dimensions { width: 3, height: 2 }, sketch_line("abcdef"))
  == sketch("abc def")
