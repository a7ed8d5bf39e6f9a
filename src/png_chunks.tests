// Puts PNG files together by hand, without libpng. Each chunk gets a right CRC, whatever it holds.
import crc

pub data Chunk { name: Text, body: List<u8> }

pub table ColorType | code: u8 | channels: Int {
  gray              | 0        | 1
  rgb               | 2        | 3
  palette           | 3        | 1
  gray_with_alpha   | 4        | 2
  rgba              | 6        | 4
}

pub fn chunk(name: Str, body: [u8]) -> Chunk { Chunk { name, body } }

// The file has one row, with 8 bits a channel. `chunks` go between its header and its end.
pub fn png_of(color_type: ColorType, width: Size, chunks: [Chunk]) -> List<u8> {
  header = concat([u32(width).be_bytes(), u32(1).be_bytes(), [8, color_type.code, 0, 0, 0]])
  var file = concat([[0x89], "PNG\r\n", [0x1a], "\n"])
  put_chunk(edit file, chunk("IHDR", header))
  for middle in chunks { put_chunk(edit file, middle) }
  put_chunk(edit file, chunk("IEND", []))
  file
}

fn put_chunk(edit file: List<u8>, part: Chunk) {
  checked = concat([part.name, part.body])
  file.put_be32(u32(part.body.size))
  file.extend(checked)
  file.put_be32(crc.crc32(0, checked))
}

// What IDAT chunks hold for one unfiltered row: a zlib stream, with one block that isn't
// compressed. Any empty blocks come between that and the checksum.
pub fn row_stream(samples: [u8], empty_blocks: Size = 0) -> List<u8> {
  row = concat([[0], samples])
  var stream = concat([[0x78, 0x01], block(row, empty_blocks == 0)])
  for left in reverse 0..empty_blocks { stream.extend(block([], left == 0)) }
  stream.put_be32(adler32(row))
  stream
}

fn block(bytes: [u8], is_last: Bool) -> List<u8> {
  size = u16(bytes.size)
  concat([[if is_last { 1 } else { 0 }], size.le_bytes(), (~size).le_bytes(), bytes])
}

fn adler32(bytes: [u8]) -> u32 {
  var low: u32 = 1, high: u32 = 0
  for byte in bytes {
    low = (low + byte) % 65_521
    high = (high + low) % 65_521
  }

  (high << 16) | low
}
