// Why a command stops with exit code 1, in words for the designer.

// `line` is the line of a kit's list that's to blame, if any is. Lines are counted from 1.
pub data Refusal { reason: LogLine, line: Size? = none }

Refusal is Shown {
  fn text(self) -> LogLine {
    if @line is some(line) { "line {line}: {@reason}" } else { @reason }
  }
}
