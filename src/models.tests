// Slow, plain versions of the rules in NOTES.md, which share no code with the program. An axis is
// written as for `sketch_axis`, in letters alone.

fn repeats(text: Str, start: Int, end: Int, period: Int) -> Bool {
  part = text.bytes.slice(start, end) else return false
  part.all(letter => letter is 'a'..='z') and part[period..] == part[..part.size - period]
}

// Tries every span with every period. Each run is (start, end, period).
pub fn model_runs_in(text: Str) -> List<(Int, Int, Int)> {
  var found = List<(Int, Int, Int)>()
  for start in 0..text.size {
    for end in start..=text.size {
      for period in 1..=(end - start) / 2 {
        if not repeats(text, start, end, period) { continue }
        if not repeats(text, start - 1, end, period) and not repeats(text, start, end + 1, period) {
          found.push((start, end, period))
        }

        break
      }
    }
  }

  found
}

// Returns the bands that aren't fixed, in order. Each is (start, end, period). The border is the
// number of lines at the start, and the number at the end.
pub fn model_bands_in(text: Str, border: (Size, Size)?) -> List<(Int, Int, Int)> {
  size = text.size
  (before, after) = border else (0, 0)
  var pinned = ""
  for at, letter in text.char_list() {
    pinned.push_char(if at < before or size - at <= after { 'X' } else { letter })
  }

  var waiting = model_runs_in(pinned), won = Set<Int>(), chosen = List<(Int, Int, Int)>()
  while waiting.find_where(run => not waiting.any(other => beats(other, run))) is some(winner) {
    (run_start, run_end, period) = waiting.remove(winner)
    left = List
      .filled_by(size, at => Int(at))
      .filter(at => run_start <= at < run_end and not won.has(at))
    copies = left.size / period
    if copies < 2 { continue }

    (start, end) = (left[0], left[0] + copies * period)
    is_in_outer_quarter = left.all(at => 4 * (at + 1) <= size) or left.all(at => 4 * at >= 3 * size)
    if border is none and is_in_outer_quarter { continue }
    if chosen.first() is some(best) and 2 * (end - start) < best.1 - best.0 { continue }

    won.extend(left)
    chosen.push((start, end, period))
  }

  chosen.sorted()
}

fn beats(run: (Int, Int, Int), other: (Int, Int, Int)) -> Bool {
  (start, end, period) = run
  (other_start, other_end, other_period) = other
  (saved, other_saved) = (end - start - period, other_end - other_start - other_period)
  if saved != other_saved { return saved > other_saved }
  if period != other_period { return period < other_period }
  start < other_start
}
