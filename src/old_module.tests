// These tests call the real C code.
import ./old_writer { old_panel }
import ./sketches { sketch, sketch_line }

fn draw_at(file: [u8], width: Size, height: Size) -> Picture {
  draw(file, Dimensions { width, height })
}

// An axis, written by hand from panel.h. A band is (kind, length, stored).
fn axis_bytes(bands: [(u8, u16, u16)]) -> List<u8> {
  var bytes = List<u8>()
  bytes.put_be16(u16(bands.size))
  for (kind, length, stored) in bands {
    bytes.push(kind)
    bytes.put_be16(length)
    bytes.put_be16(stored)
  }

  bytes
}

// A panel one pixel high.
fn strip(bands: [(u8, u16, u16)], pixels: Str) -> List<u8> {
  var file = concat(["PANL", axis_bytes(bands), axis_bytes([(0, 1, 1)])])
  for pixel in sketch_line(pixels) { file.put_be32(pixel) }
  file
}

test "the old writer keeps equal borders, and smears whatever is between them" {
  art = sketch("a-*b |xy| c--d")
  file = old_panel(art, 1)
  expect draw_at(file, 4, 3) == art
  expect draw_at(file, 6, 4) == sketch("a--**b |xxyy| |xxyy| c----d")
  expect OldModule.measure(file).original == art.size()
  expect OldModule.measure(file).minimum == Dimensions { width: 3, height: 3 }
  expect draw_at(old_panel(sketch("ab"), 0), 4, 2) == sketch("aabb aabb")
  expect old_panel(art, 2) fails glue.LibraryError { .. }
}

test "a repeated band is tiled, and its last copy is cut short" {
  file = strip([(0, 1, 1), (2, 6, 3), (0, 1, 1)], "[abc]")
  expect draw_at(file, 5, 1) == sketch("[abc]")
  expect draw_at(file, 8, 1) == sketch("[abcabc]")
  expect draw_at(file, 10, 1) == sketch("[abcabcab]")
}

test "bands share room in proportion" {
  file = strip([(1, 2, 1), (0, 1, 1), (1, 4, 1)], "a*b")
  expect draw_at(file, 13, 1) == sketch("aaaa*bbbbbbbb")
  expect draw_at(file, 3, 1) == sketch("a*b")
}

test "every width is filled exactly, with each band in its turn" {
  file = strip([(0, 1, 1), (1, 7, 1), (0, 1, 1), (2, 6, 2), (1, 1, 1), (0, 1, 1)], "[a*bbc]")
  var row = draw_at(file, each(7..60), 1).flat()
  for pixel in sketch_line("[*]") { expect row.count(drawn => drawn == pixel) == 1 }
  row.dedup()
  expect row == sketch_line("[a*bc]")
}

type KindCode = u8 where it <= 2
type Lines = u16 where 1 <= it <= 9

fn smallest(band: (u8, u16, u16)) -> Int {
  if band.0 == 1 { 1 } else { Int(band.2) }
}

// Each stored pixel has its band's index above its lowest byte, and its place in the band below.
fn numbered_strip(bands: [(u8, u16, u16)], is_upright: Bool) -> List<u8> {
  (long, short) = (axis_bytes(bands), axis_bytes([(0, 1, 1)]))
  var file = if is_upright { concat(["PANL", short, long]) } else { concat(["PANL", long, short]) }
  for index, (_, _, stored) in bands {
    for line in 0..stored { file.put_be32(u32(256 * index + line)) }
  }

  file
}

// panel.h doesn't say how shares are rounded, so each may be off by less than one line.
fn expect_drawn_as_specified(bands: [(u8, u16, u16)], drawn: [Pixel]) {
  change = drawn.size - bands.sum(band => Int(band.1))
  weights = bands.map(band => {
    if change < 0 { Int(band.1) - smallest(band) } else if band.0 == 0 { 0 } else { Int(band.1) }
  })

  parts = drawn.chunks_by(pixel => pixel / 256)
  expect parts.map(part => Int(part[0] / 256)) == List.filled_by(bands.size, index => Int(index))
  for index, (kind, length, stored) in bands {
    lines = parts[index].map(pixel => Int(pixel % 256))
    expect lines.size >= smallest(bands[index])
    expect lines == List.filled_by(lines.size, at => {
      if kind == 1 { at * Int(stored) / lines.size } else { at % Int(stored) }
    })

    share = lines.size - Int(length)
    if weights[index] == 0 {
      expect share == 0
    } else {
      expect (share * weights.sum() - change * weights[index]).abs() < weights.sum()
    }
  }
}

test "generated bands are drawn as panel.h says at each size from their minimum, and none below" (
  shapes: List<(KindCode, Lines, Lines)>,
  is_upright: Bool,
) {
  if shapes.is_empty() { return }
  bands = shapes.first_items(6).map(((kind, length, stored)) => {
    (u8(kind), u16(length), u16(if kind == 0 { length } else { min(stored, length) }))
  })

  file = numbered_strip(bands, is_upright)
  (original, minimum) = (bands.sum(band => Int(band.1)), bands.sum(band => smallest(band)))
  expect OldModule.measure(file) == Sizes {
    original: strip_size(original, is_upright),
    minimum: strip_size(minimum, is_upright),
  }

  for length in 0..=3 * original {
    size = strip_size(length, is_upright)
    if length < minimum or (length > original and bands.all(band => band.0 == 0)) {
      expect draw(file, size) fails glue.LibraryError { .. }
    } else {
      expect_drawn_as_specified(bands, draw(file, size).flat())
    }
  }
}

fn strip_size(length: Size, is_upright: Bool) -> Dimensions {
  if is_upright {
    Dimensions { width: 1, height: length }
  } else {
    Dimensions { width: length, height: 1 }
  }
}

test "a size that the bands can't make is refused" {
  file = strip([(0, 2, 2), (1, 3, 1)], "abc")
  expect draw_at(file, 2, 1) fails glue.LibraryError {
    message: "that's below the panel's minimum size",
  }

  expect draw_at(file, 5, 2) fails glue.LibraryError {
    message: "the panel has no band that can grow in that direction",
  }
}

test "a file that breaks the format is refused" {
  files = [
    strip([], ""),
    strip([(3, 1, 1)], "a"),
    strip([(0, 2, 1)], "a"),
    strip([(1, 1, 2)], "ab"),
    strip([(2, 2, 0)], ""),
    strip([(1, 2, 1)], "ab"),
    strip([(1, 65_535, 1), (0, 1, 1)], "ab"),
  ]
  for file in files {
    expect OldModule.measure(file) fails glue.LibraryError { .. }
  }
}

test "a file that's cut short is refused" {
  file = strip([(0, 1, 1), (2, 6, 3)], "[abc")
  for size in 0..file.size {
    expect draw_at(file[..size], 7, 1) fails glue.LibraryError { .. }
  }
}

test "a changed byte never crashes the module" (position: u8, byte: u8) {
  var file = strip([(0, 1, 1), (2, 6, 3), (1, 4, 2)], "[abcde")
  file[Int(position) % file.size] = byte
  _ = draw_at(file, 9, 1) catch _ { return }
}
