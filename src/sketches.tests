// Pictures that are written as text, for tests.
import ./picture { Line, Picture }

// Each character is a pixel of its own color, and a dot is transparent.
pub fn sketch_line(text: Str) -> Line {
  text.bytes.map(letter => if letter == '.' { 0 } else { (u32(letter) << 24) | 0x1020ff })
}

// Each word is a row.
pub fn sketch(text: Str) -> Picture {
  rows = text.words().map(word => sketch_line(word))
  Picture { width: rows[0].size, rows }
}

pub fn sketch_columns(text: Str) -> List<Line> {
  image = sketch(text)
  List.filled_by(image.width, x => image.line(:columns, x))
}

// Each character is a line, and a capital letter is a line that's marked as ornament.
pub fn sketch_axis(text: Str) -> (List<Line>, List<Bool>) {
  (sketch_columns(text.lower_ascii()), text.bytes.map(letter => letter is 'A'..='Z'))
}

// Returns every word of this length that can be spelled with these letters.
pub fn all_words(letters: Str, length: Size) -> List<Text> {
  var words: List<Text> = [""]
  for _ in 0..length {
    words = words.flat_map(word => letters.char_list().map(letter => "{word}{letter}"))
  }

  words
}
