// The files in testdata/png were put together by hand, and not by libpng.
import ./png_chunks { Chunk, ColorType, chunk, png_of, row_stream }
import ./sketches { sketch }

const palette: [u8] = embed "../testdata/png/palette.png"
const rgb_with_gamma: [u8] = embed "../testdata/png/rgb_with_gamma.png"
const gray_interlaced: [u8] = embed "../testdata/png/gray_interlaced.png"
const rgba: [u8] = embed "../testdata/png/rgba.png"
const gray_with_alpha: [u8] = embed "../testdata/png/gray_with_alpha.png"
const rgb_with_clear_color: [u8] = embed "../testdata/png/rgb_with_clear_color.png"
const one_bit_with_clear_color: [u8] = embed "../testdata/png/one_bit_with_clear_color.png"
const sixteen_bits: [u8] = embed "../testdata/png/sixteen_bits.png"
const lying_header: [u8] = embed "../testdata/png/lying_header.png"

test "each kind of PNG gives the colors that it holds, unchanged" {
  expect decode(palette).flat() == [0x11223380, 0x445566ff]
  expect decode(rgb_with_gamma).flat() == [0x112233ff, 0x445566ff]
  expect decode(gray_interlaced).flat() == [0x111111ff, 0x222222ff, 0x333333ff, 0x444444ff]
}

// An ornament layer's marks are its pixels that aren't transparent, so a slip here would lose some.
test "each way of storing transparency is read exactly" {
  expect decode(rgba).flat() == [0x11223300, 0x44556601]
  expect decode(gray_with_alpha).flat() == [0x11111100, 0x22222201]
  expect decode(rgb_with_clear_color).flat() == [0x11223300, 0x445566ff]
  expect decode(one_bit_with_clear_color).flat() == [0xffffff00, 0x000000ff]
}

test "what's written reads back the same" (pixels: [Pixel; 6]) {
  image = Picture.from_flat(Dimensions { width: 3, height: 2 }, pixels)
  expect decode(encode(image)) == image
}

test "a file that can't be read exactly is refused" {
  expect decode("GIF89a") fails glue.LibraryError { message: "it isn't a PNG file" }
  expect decode(sixteen_bits) fails glue.LibraryError {
    message: "it has 16 bits a channel, and panels have 8",
  }

  expect decode(lying_header) fails glue.LibraryError { .. }
}

test "a file that's cut short is refused" {
  file = encode(sketch("ab. cde"))
  for size in 0..file.size { expect decode(file[..size]) fails glue.LibraryError { .. } }
}

test "a file with a changed bit is refused" {
  for at in 0..palette.size {
    var file = copy palette
    file[at] ^= 1
    expect decode(file) fails glue.LibraryError { .. }
  }
}

test "a file whose transparency or colors would have to be guessed is refused" {
  colors = chunk("PLTE", [0x11, 0x22, 0x33, 0x44, 0x55, 0x66])
  (alphas, row) = (chunk("tRNS", [0, 0xff]), chunk("IDAT", row_stream([0, 1])))
  expect decode(png_of(:palette, 2, [colors, alphas, row])).flat() == [0x11223300, 0x445566ff]

  file = each(
    png_of(:palette, 2, [colors, chunk("tRNS", [0, 0xff, 0xff]), row]),
    png_of(:palette, 2, [alphas, colors, row]),
    png_of(:palette, 2, [colors, row, alphas]),
    png_of(:palette, 2, [colors, chunk("tRNS", [0xff]), alphas, row]),
    png_of(:palette, 2, [colors, alphas, chunk("IDAT", row_stream([0, 2]))]),
  )
  expect decode(file) fails glue.LibraryError { .. }
}

// Two pixels, of which the first is transparent, and the chunks that hold them. IDAT is last.
fn two_pixels(color_type: ColorType) -> (List<Pixel>, List<Chunk>) {
  grays: List<Pixel> = [0x11111100, 0x444444ff]
  colors: List<Pixel> = [0x11223300, 0x445566ff]
  rgb: List<u8> = [0x11, 0x22, 0x33, 0x44, 0x55, 0x66]
  match color_type {
    :gray => (grays, [chunk("tRNS", [0, 0x11]), row_chunk([0x11, 0x44])])
    :rgb =>
      (colors, [chunk("PLTE", rgb), chunk("tRNS", [0, 0x11, 0, 0x22, 0, 0x33]), row_chunk(rgb)])
    :palette => (colors, [chunk("PLTE", rgb), chunk("tRNS", [0]), row_chunk([0, 1])])
    :gray_with_alpha => (grays, [row_chunk([0x11, 0, 0x44, 0xff])])
    :rgba => (colors, [row_chunk([0x11, 0x22, 0x33, 0, 0x44, 0x55, 0x66, 0xff])])
  }
}

fn row_chunk(samples: [u8]) -> Chunk { chunk("IDAT", row_stream(samples)) }

// Nothing after `decode` can tell that a pixel is wrong, not even the old module's check.
fn expect_exact_or_refused(color_type: ColorType, chunks: [Chunk], pixels: [Pixel]) {
  image = decode(png_of(color_type, pixels.size, chunks)) catch _ { return }
  expect image.flat() == pixels
}

test "a misplaced or repeated chunk never changes a pixel" {
  color_type = each(ColorType.all)
  (pixels, chunks) = two_pixels(color_type)
  var changed = copy chunks
  from = each(0..chunks.size)
  if each(false, true) { _ = changed.remove(from) }
  changed.insert(each(0..=changed.size), chunks[from])
  expect_exact_or_refused(color_type, changed, pixels)
}

test "a chunk that's too long or too short never changes a pixel" {
  color_type = each(ColorType.all)
  (pixels, chunks) = two_pixels(color_type)
  var changed = copy chunks
  edit body = changed[each(0..chunks.size)].body
  size = each(0..body.size + 7)
  body.grow_to(size, 0xff)
  body.truncate(size)
  expect_exact_or_refused(color_type, changed, pixels)
}

test "damage under a right CRC is refused, wherever the data is split in two" {
  (_, chunks) = two_pixels(:rgba)
  var stream = copy chunks[0].body
  stream[each(0..stream.size)] ^= 1
  split = each(0..=stream.size)
  halves = [chunk("IDAT", stream[..split]), chunk("IDAT", stream[split..])]
  expect decode(png_of(:rgba, 2, halves)) fails glue.LibraryError { .. }
}

// Puts the stream in IDAT chunks, with a new one at each of `cuts`, counted from its end.
fn gray_png(width: Size, stream: [u8], cuts: [Int]) -> List<u8> {
  edges = ([0, stream.size] + cuts.map(cut => max(stream.size - cut, 0))).sorted()
  chunks = List.filled_by(edges.size - 1, at => chunk("IDAT", stream[edges[at]..edges[at + 1]]))
  png_of(:gray, width, chunks)
}

fn expect_only_sound_data_is_read(width: Size, empty_blocks: Size, cuts: [Int]) {
  stream = row_stream(List.filled(width, u8(0x11)), empty_blocks)
  expect decode(gray_png(width, stream, cuts)).flat() == List.filled(width, u32(0x111111ff))

  // The first pixel, or a byte of the checksum, is changed.
  for at in [8, stream.size - 4, stream.size - 1] {
    var damaged = copy stream
    damaged[at] ^= 1
    expect decode(gray_png(width, damaged, cuts)) fails glue.LibraryError { .. }
  }

  for lost in 1..=5 {
    expect decode(gray_png(width, stream[..stream.size - lost], cuts)) fails glue.LibraryError {
      ..,
    }
  }
}

type Cut = Int where 0 <= it <= 20

test "however its data is split, a PNG is read just if that's whole and sound" (cuts: List<Cut>) {
  for empty_blocks in 0..3 {
    expect_only_sound_data_is_read(2, empty_blocks, cuts.map(cut => Int(cut)))
  }
}

// libpng reads a long chunk in pieces of 8,192 bytes.
test "a PNG with one long chunk is read just if that's sound, wherever its checksum falls" {
  expect_only_sound_data_is_read(each(8175..8190), each(0, 1, 4000), [])
}

test "a pixel is read only if its palette has it" {
  (entries, index) = (each(1, 2, 255, 256), each(0, 1, 2, 254, 255))
  colors = List.filled_by(3 * entries, at => u8(at / 3))
  file = png_of(:palette, 1, [chunk("PLTE", colors), row_chunk([u8(index)])])
  if index < entries {
    expect decode(file).flat() == [u32(index) * 0x01010100 + 0xff]
  } else {
    expect decode(file) fails glue.LibraryError { .. }
  }
}

test "a chunk that holds no pixels is ignored, even if it's malformed" {
  color_type = each(ColorType.all)
  (pixels, chunks) = two_pixels(color_type)
  var changed = copy chunks
  changed.insert(each(0..=chunks.size), chunk(each("iCCP", "gAMA", "zTXt", "acTL"), "nonsense"))
  expect decode(png_of(color_type, 2, changed)).flat() == pixels
}

test "oddities that leave no doubt about the pixels are allowed" {
  (colors, rgba_chunks) = two_pixels(:rgba)
  stream = rgba_chunks[0].body
  chunks: List<Chunk> = each(
    [chunk("tRNS", [0, 0x44, 0, 0x55, 0, 0x66]), chunk("IDAT", stream)],
    [chunk("IDAT", concat([stream, [0]]))],
    [row_chunk([0x11, 0x22, 0x33, 0, 0x44, 0x55, 0x66, 0xff, 0])],
    stream.map(byte => chunk("IDAT", [byte])) + [chunk("IDAT", [])],
    [chunk("iTXt", List.filled(9_000_000, u8('x'))), chunk("IDAT", stream)],
  )
  expect decode(png_of(:rgba, 2, chunks)).flat() == colors

  // Only the low bits of a transparent color count, and gray pixels don't use a palette.
  grays = [chunk("PLTE", [1, 2, 3]), chunk("tRNS", [0x11, 0x11]), row_chunk([0x11, 0x44])]
  expect decode(png_of(:gray, 2, grays)).flat() == [0x11111100, 0x444444ff]
}
