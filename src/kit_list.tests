fn state(name: Name, line: Size, path: Str, file_name: Str) -> State {
  State { name, source: Source { line, path }, file_name }
}

// The line that a list is refused for.
fn wrong_line(list: [u8]) -> Size? {
  _ = parse(list) catch e { return e.line }
  none
}

test "a button owns the lines up to the next, in any order" {
  list = """
    # Comment lines and blank lines are skipped.
    button ok
      ornament art/gem.png
      state normal art/ok.png

      border 1 2 3 4
      state hover art/ok hover.png
      ornament /art/#2.png
    button tick-box_2
      state normal ../tick.png
    """
  expect parse(list) == [
    Button {
      name: "ok",
      states: [
        state("normal", 4, "art/ok.png", "ok.normal.panel"),
        state("hover", 7, "art/ok hover.png", "ok.hover.panel"),
      ],
      layers: [Source { line: 3, path: "art/gem.png" }, Source { line: 8, path: "/art/#2.png" }],
      border: Border { left: 1, top: 2, right: 3, bottom: 4 },
      stretches: [],
    },
    Button {
      name: "tick-box_2",
      states: [state("normal", 10, "../tick.png", "tick-box_2.normal.panel")],
      layers: [],
      border: none,
      stretches: [],
    },
  ]
}

test "spaces and tabs separate words, and with CRs are ignored at a line's ends" {
  gap = each(" ", "\t", " \t  ")
  edge = each("", "\r", " \r\t\r ")
  lines = [
    "",
    "#x",
    "button{gap}ok",
    "state{gap}on{gap}é  \tb.png",
    "border{gap}1{gap}2{gap}3{gap}4",
  ]
  expect parse(lines.map(line => "{edge}{line}{edge}").join("\n"))
    == parse("\n\nbutton ok\nstate on é  \tb.png\nborder 1 2 3 4\n")
  expect parse(lines.join("\n"))[0].states == [state("on", 4, "é  \tb.png", "ok.on.panel")]
}

test "a border of one number is read as --border is" {
  (word, width) = each(("0", 0), ("8", 8), ("+8", 8), ("008", 8), ("72057594037927936", 1 << 56))
  expect parse("button ok\nstate on a\nborder {word}")[0].border == Border.equal(width)
}

test "a button's ranges are kept in order, with both their ends" {
  list = "button a\nstretch columns 54-61\nstate on a\n\tstretch\trows  00-01 \r\n"
    + "button b\nstate on a\nstretch columns 0-65534"
  expect parse(list).map(button => button.stretches) == [
    [
      Stretch { line: 2, axis: :columns, start: 54, end: 62 },
      Stretch { line: 4, axis: :rows, start: 0, end: 2 },
    ],
    [Stretch { line: 7, axis: :columns, start: 0, end: 65_535 }],
  ]
}

test "a byte-order mark is skipped, and so is a comment in any encoding" {
  expect parse(concat([byte_order_mark, "# caf", [0xe9], "\nbutton ok\nstate on a"])).size == 1
  expect wrong_line(concat(["button ok\nstate on caf", [0xe9]])) == 2
}

expect parse("").is_empty() and parse("# button ok\n \r\n").is_empty()

test "a wrong line is refused by its number" {
  wrong = each(
    "button",
    "button two words",
    "button Ok",
    "button a.b",
    "button a/b",
    "button é",
    "button no # comment",
    "Button no",
    "buttons no",
    "button\rno",
    "button ok",
    "state",
    "state off",
    "state Off a",
    "state a,b a",
    "state on b",
    "ornament",
    "ornament \t",
    "border",
    "border 1 2",
    "border 1 2 3",
    "border 1 2 3 4 5",
    "border -1",
    "border 1 2 x 4",
    "border 1.5",
    "border 72057594037927937",
    "border 99999999999999999999",
    "border 1\r2 3 4",
    "stretch",
    "stretch 1-2",
    "stretch columns",
    "stretch column 1-2",
    "stretch Rows 1-2",
    "stretch rows 1",
    "stretch rows 1-",
    "stretch rows -2",
    "stretch rows 2-2",
    "stretch rows 2-1",
    "stretch rows 9-0",
    "stretch rows -1-2",
    "stretch rows +1-2",
    "stretch rows 1-+2",
    "stretch rows 1--2",
    "stretch rows 1 - 2",
    "stretch rows 1-2-3",
    "stretch rows 1-2 4-5",
    "stretch rows 1-2 # comment",
    "stretch rows 1-2.5",
    "stretch rows 1-72057594037927936",
    "stretch rows 1-9223372036854775807",
    "stretch rows 1-18446744073709551615",
    "stretch rows 99999999999999999999-2",
    "frame 8",
    "\u{c}",
  )

  expect wrong_line("# A kit\n\nbutton ok\nstate on a\n{wrong}\nstate last a\n") == 5
}

expect wrong_line("\nstate on a\nbutton ok\nstate on a") == 2
expect wrong_line("stretch rows 1-2\nbutton ok\nstate on a") == 1
expect wrong_line("border 1\nbutton ok\nstate on a") == 1
expect wrong_line("button ok\nborder 1\nstate on a\nborder 1") == 4
expect wrong_line("button a\nstate on a\nbutton b\nstate on a\nbutton a\nstate off a") == 5

// A button with no state is refused, wherever it is.
expect wrong_line("button a\nornament a\nbutton b\nstate on a") == 1
expect wrong_line("button a\nstate on a\nbutton b\nborder 1\n") == 3

test "any bytes are parsed, or refused for one of their lines" (start: Bool, bytes: List<u8>) {
  list = concat([if start { "button ok\nstate " } else { "" }, bytes])
  if wrong_line(list) is some(line) { expect 1 <= line <= 1 + list.count(byte => byte == '\n') }
}
