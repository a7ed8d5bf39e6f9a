// These tests call the real C code.
import ./sketches { sketch, sketch_line }

fn save_with_border(art: Picture, border: u32) -> List<u8> {
  OldModule.save(art.flat(), u32(art.width), u32(art.rows.size), border)
}

fn draw_at(file: [u8], width: Size, height: Size) -> Picture {
  draw(file, Dimensions { width, height })
}

// A panel one pixel high, written by hand from panel.h. A band is (kind, length, stored).
fn strip(bands: [(u8, u16, u16)], pixels: Str) -> List<u8> {
  var file = copy "PANL".bytes
  file.put_be16(u16(bands.size))
  for (kind, length, stored) in bands {
    file.push(kind)
    file.put_be16(length)
    file.put_be16(stored)
  }

  file.extend([0, 1, 0, 0, 1, 0, 1])
  for pixel in sketch_line(pixels) { file.put_be32(pixel) }
  file
}

test "the old writer keeps equal borders, and smears whatever is between them" {
  art = sketch("a-*b |xy| c--d")
  file = save_with_border(art, 1)
  expect draw_at(file, 4, 3) == art
  expect draw_at(file, 6, 4) == sketch("a--**b |xxyy| |xxyy| c----d")
  expect OldModule.measure(file).original == art.size()
  expect OldModule.measure(file).minimum == Dimensions { width: 3, height: 3 }
  expect draw_at(save_with_border(sketch("ab"), 0), 4, 2) == sketch("aabb aabb")
  expect save_with_border(art, 2) fails glue.LibraryError { .. }
}

test "a repeated band is tiled, and its last copy is cut short" {
  file = strip([(0, 1, 1), (2, 6, 3), (0, 1, 1)], "[abc]")
  expect draw_at(file, 5, 1) == sketch("[abc]")
  expect draw_at(file, 8, 1) == sketch("[abcabc]")
  expect draw_at(file, 10, 1) == sketch("[abcabcab]")
}

test "bands share room in proportion" {
  file = strip([(1, 2, 1), (0, 1, 1), (1, 4, 1)], "a*b")
  expect draw_at(file, 13, 1) == sketch("aaaa*bbbbbbbb")
  expect draw_at(file, 3, 1) == sketch("a*b")
}

test "every width is filled exactly, with each band in its turn" {
  file = strip([(0, 1, 1), (1, 7, 1), (0, 1, 1), (2, 6, 2), (1, 1, 1), (0, 1, 1)], "[a*bbc]")
  var row = draw_at(file, each(7..60), 1).flat()
  for pixel in sketch_line("[*]") { expect row.count(drawn => drawn == pixel) == 1 }
  row.dedup()
  expect row == sketch_line("[a*bc]")
}

test "a size that the bands can't make is refused" {
  file = strip([(0, 2, 2), (1, 3, 1)], "abc")
  expect draw_at(file, 2, 1) fails glue.LibraryError {
    message: "that's below the panel's minimum size",
  }

  expect draw_at(file, 5, 2) fails glue.LibraryError {
    message: "the panel has no band that can grow in that direction",
  }
}

test "a file that breaks the format is refused" {
  files = [
    strip([], ""),
    strip([(3, 1, 1)], "a"),
    strip([(0, 2, 1)], "a"),
    strip([(1, 1, 2)], "ab"),
    strip([(2, 2, 0)], ""),
    strip([(1, 2, 1)], "ab"),
    strip([(1, 65_535, 1), (0, 1, 1)], "ab"),
  ]
  for file in files {
    expect OldModule.measure(file) fails glue.LibraryError { .. }
  }
}

test "a file that's cut short is refused" {
  file = strip([(0, 1, 1), (2, 6, 3)], "[abc")
  for size in 0..file.size {
    expect draw_at(file[..size], 7, 1) fails glue.LibraryError { .. }
  }
}

test "a changed byte never crashes the module" (position: u8, byte: u8) {
  var file = strip([(0, 1, 1), (2, 6, 3), (1, 4, 2)], "[abcde")
  file[Int(position) % file.size] = byte
  _ = draw_at(file, 9, 1) catch _ { return }
}
