// The files in testdata/png were put together by hand, and not by libpng.
import ./png_chunks { chunk, png_of, row_stream }
import ./sketches { sketch }

const palette: [u8] = embed "../testdata/png/palette.png"
const rgb_with_gamma: [u8] = embed "../testdata/png/rgb_with_gamma.png"
const gray_interlaced: [u8] = embed "../testdata/png/gray_interlaced.png"
const rgba: [u8] = embed "../testdata/png/rgba.png"
const gray_with_alpha: [u8] = embed "../testdata/png/gray_with_alpha.png"
const rgb_with_clear_color: [u8] = embed "../testdata/png/rgb_with_clear_color.png"
const one_bit_with_clear_color: [u8] = embed "../testdata/png/one_bit_with_clear_color.png"
const sixteen_bits: [u8] = embed "../testdata/png/sixteen_bits.png"
const lying_header: [u8] = embed "../testdata/png/lying_header.png"

test "each kind of PNG gives the colors that it holds, unchanged" {
  expect decode(palette).flat() == [0x11223380, 0x445566ff]
  expect decode(rgb_with_gamma).flat() == [0x112233ff, 0x445566ff]
  expect decode(gray_interlaced).flat() == [0x111111ff, 0x222222ff, 0x333333ff, 0x444444ff]
}

// An ornament layer's marks are its pixels that aren't transparent, so a slip here would lose some.
test "each way of storing transparency is read exactly" {
  expect decode(rgba).flat() == [0x11223300, 0x44556601]
  expect decode(gray_with_alpha).flat() == [0x11111100, 0x22222201]
  expect decode(rgb_with_clear_color).flat() == [0x11223300, 0x445566ff]
  expect decode(one_bit_with_clear_color).flat() == [0xffffff00, 0x000000ff]
}

test "what's written reads back the same" (pixels: [Pixel; 6]) {
  image = Picture.from_flat(Dimensions { width: 3, height: 2 }, pixels)
  expect decode(encode(image)) == image
}

test "a file that can't be read exactly is refused" {
  expect decode("GIF89a") fails glue.LibraryError { message: "it isn't a PNG file" }
  expect decode(sixteen_bits) fails glue.LibraryError {
    message: "it has 16 bits a channel, and panels have 8",
  }

  expect decode(lying_header) fails glue.LibraryError { .. }
}

test "a file that's cut short is refused" {
  file = encode(sketch("ab. cde"))
  for size in 0..file.size { expect decode(file[..size]) fails glue.LibraryError { .. } }
}

test "a file with a changed bit is refused" {
  for at in 0..palette.size {
    var file = copy palette
    file[at] ^= 1
    expect decode(file) fails glue.LibraryError { .. }
  }
}

test "a file whose transparency or colors would have to be guessed is refused" {
  colors = chunk("PLTE", [0x11, 0x22, 0x33, 0x44, 0x55, 0x66])
  (alphas, row) = (chunk("tRNS", [0, 0xff]), chunk("IDAT", row_stream([0, 1])))
  expect decode(png_of(:palette, 2, [colors, alphas, row])).flat() == [0x11223300, 0x445566ff]

  file = each(
    png_of(:palette, 2, [colors, chunk("tRNS", [0, 0xff, 0xff]), row]),
    png_of(:palette, 2, [alphas, colors, row]),
    png_of(:palette, 2, [colors, row, alphas]),
    png_of(:palette, 2, [colors, chunk("tRNS", [0xff]), alphas, row]),
    png_of(:palette, 2, [colors, alphas, chunk("IDAT", row_stream([0, 2]))]),
  )
  expect decode(file) fails glue.LibraryError { .. }
}
