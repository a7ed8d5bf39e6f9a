// Parses the list of a kit's buttons.
import ./border { Border }
import ./picture { Axis }
import ./refusal { Refusal }
import ./stretch { Stretch }

const blanks = ascii_set(" \t")
const line_padding = ascii_set(" \t\r")
const byte_order_mark: [u8] = [0xef, 0xbb, 0xbf]

// A name has no dot, so each pair of names makes a different file name. Nor does it need quotes in
// a CSV file.
pub type Name = Text
  where not it.is_empty() and it.bytes.all(letter => letter is 'a'..='z' | '0'..='9' | '-' | '_')

// A picture's path as it's written, and the line that it's on.
pub data Source { line: Size, path: Text }

pub data State { name: Name, source: Source, file_name: Text }

pub data Button {
  name: Name,
  states: List<State>,
  layers: List<Source>,
  border: Border?,
  stretches: List<Stretch>,
} where states.size >= 1

pub fn Source.refusal(self, take reason: LogLine) -> Refusal { Refusal { line: @line, reason } }

// A line that's neither blank nor a comment.
data Entry { line: Size, keyword: Str, rest: Str }

// Each state is saved as BUTTON.STATE.panel.
spec fn has_file_names(button: Name, states: [State]) -> Bool {
  every state in states {
    state.file_name.bytes == button.bytes + "." + state.name.bytes + ".panel"
  }
}

pub fn parse(list: [u8]) -> List<Button> {
  claim if succeeds {
    every button in result { has_file_names(button.name, button.states) }
  }

  entries = entries_in(list.strip_prefix(byte_order_mark) else list)
  var buttons = List<Button>(), names = Set<Name>(), start = 0
  while start < entries.size {
    var end = start + 1
    while end < entries.size and entries[end].keyword != "button" { end += 1 }

    heading = entries[start]
    button = parse_button(heading, entries[start + 1..end])
    if names.has(button.name) {
      fail heading.refusal("there's already a button {button.name}")
    }

    names.add(button.name)
    buttons.push(button)
    start = end
  }

  buttons
}

fn entries_in(list: [u8]) -> List<Entry> {
  var entries = List<Entry>()
  for index, padded in list.split('\n').list() {
    bytes = padded.trim_chars(line_padding)
    if bytes.is_empty() or bytes.starts_with("#") { continue }

    line = index + 1
    text = bytes.utf8() else fail Refusal { line, reason: "it isn't UTF-8 text" }
    (keyword, rest) = cut_word(text)
    entries.push(Entry { line, keyword, rest })
  }

  entries
}

fn parse_button(heading: Entry, owned: [Entry]) -> Button {
  claim if succeeds { has_file_names(result.name, result.states) }

  if heading.keyword != "button" { fail heading.refusal("expected a button first") }
  name = heading.name(heading.rest)

  var states = List<State>(), state_names = Set<Name>(), layers = List<Source>()
  var border: Border? = none, stretches = List<Stretch>()
  for entry in owned {
    match entry.keyword {
      "state" => {
        (word, path) = cut_word(entry.rest)
        state = State {
          name: entry.name(word),
          source: entry.source(path),
          file_name: "{name}.{word}.panel",
        }

        if state_names.has(state.name) {
          fail entry.refusal("the button already has a state {word}")
        }

        state_names.add(state.name)
        states.push(state)
      }
      "ornament" => layers.push(entry.source(entry.rest))
      "border" => {
        if border is not none { fail entry.refusal("the button already has a border") }
        border = parse_border(entry.rest)
          else fail entry.refusal("a border is one number of pixels, or four")
      }
      "stretch" => {
        range = parse_stretch(entry) else fail entry.refusal(
          "expected columns or rows, then FIRST-LAST, with FIRST below LAST"
        )
        stretches.push(range)
      }
      else => fail entry.refusal("expected button, state, ornament, border or stretch")
    }
  }

  if states.is_empty() { fail heading.refusal("the button {name} has no state") }
  Button { name, states, layers, border, stretches }
}

fn parse_border(text: Str) -> Border? {
  var widths = List<Size>()
  for word in text.split_in(blanks) {
    if not word.is_empty() { widths.push(try Size.of(try word.to_int())) }
  }

  match widths {
    [width] => Border.equal(width)
    [left, top, right, bottom] => Border { left, top, right, bottom }
    else => none
  }
}

fn parse_stretch(entry: Entry) -> Stretch? {
  (word, numbers) = cut_word(entry.rest)
  (first, some(last)) = numbers.cut('-') else return none
  start = try Size.of(try first.parse_digits(10))
  end = try Size.of(try (try last.parse_digits(10)).checked_add(1))
  if end - start < 2 { return none }
  Stretch { line: entry.line, axis: try Axis.from_name(word), start, end }
}

// Returns the first word, and what follows the blanks after it.
fn cut_word(text: Str) -> (Str, Str) {
  end = text.bytes.find_in(blanks) else text.size
  (text[..end], text[end..].trim_chars(blanks))
}

fn Entry.name(self, word: Str) -> Name {
  Name.of(word) else fail @refusal("expected one name, made of a-z, 0-9, - and _")
}

fn Entry.source(self, path: Str) -> Source {
  if path.is_empty() { fail @refusal("expected a picture's path") }
  Source { line: @line, path }
}

fn Entry.refusal(self, take reason: LogLine) -> Refusal { Refusal { line: @line, reason } }
