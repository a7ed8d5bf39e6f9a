// Pictures that are written as text, for tests.
import ./picture { Line, Picture }

// Each character is a pixel of its own color, and a dot is transparent.
pub fn sketch_line(text: Str) -> Line {
  text.bytes.map(letter => if letter == '.' { 0 } else { (u32(letter) << 24) | 0x1020ff })
}

// Each word is a row.
pub fn sketch(text: Str) -> Picture {
  rows = text.words().map(word => sketch_line(word))
  Picture { width: rows[0].size, rows }
}
