// Slow, plain versions of the rules in NOTES.md, which share no code with the program. An axis is
// written as for `sketch_axis`, in letters alone.

fn repeats(text: Str, start: Int, end: Int, period: Int) -> Bool {
  part = text.bytes.slice(start, end) else return false
  part.all(letter => letter is 'a'..='z') and part[period..] == part[..part.size - period]
}

// Tries every span with every period. Each run is (start, end, period).
pub fn model_runs_in(text: Str) -> List<(Int, Int, Int)> {
  var found = List<(Int, Int, Int)>()
  for start in 0..text.size {
    for end in start..=text.size {
      for period in 1..=(end - start) / 2 {
        if not repeats(text, start, end, period) { continue }
        if not repeats(text, start - 1, end, period) and not repeats(text, start, end + 1, period) {
          found.push((start, end, period))
        }

        break
      }
    }
  }

  found
}

// Returns the bands that aren't fixed, in order. Each is (start, end, period). The border is the
// number of lines at the start, and the number at the end.
pub fn model_bands_in(text: Str, border: (Size, Size)?) -> List<(Int, Int, Int)> {
  size = text.size
  (before, after) = border else (0, 0)
  var pinned = ""
  for at, letter in text.char_list() {
    pinned.push_char(if at < before or size - at <= after { 'X' } else { letter })
  }

  var waiting = model_runs_in(pinned), won = Set<Int>(), chosen = List<(Int, Int, Int)>()
  loop {
    rivals = waiting.map(((start, end, period)) => {
      left = List.filled_by(size, at => Int(at)).filter(at => start <= at < end and not won.has(at))
      Rival { left, period, start }
    })

    winner = rivals.find_where(rival => not rivals.any(other => beats(other, rival))) else break
    _ = waiting.remove(winner)
    (left, period) = (rivals[winner].left, rivals[winner].period)
    copies = left.size / period
    if copies < 2 { continue }

    (start, end) = (left[0], left[0] + copies * period)
    is_in_outer_quarter = left.all(at => 4 * (at + 1) <= size) or left.all(at => 4 * at >= 3 * size)
    if border is none and is_in_outer_quarter { continue }
    if chosen.first() is some(best) and 2 * (end - start) < best.1 - best.0 { continue }

    won.extend(left)
    chosen.push((start, end, period))
  }

  chosen.sorted()
}

// A run that began at `start`, with the lines that no winner has taken from it.
data Rival { left: List<Int>, period: Int, start: Int }

fn beats(run: Rival, other: Rival) -> Bool {
  saved = (run.left.size / run.period - 1) * run.period
  other_saved = (other.left.size / other.period - 1) * other.period
  if saved != other_saved { return saved > other_saved }
  if run.period != other.period { return run.period < other.period }
  run.start < other.start
}
