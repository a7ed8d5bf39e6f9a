import ./sketches { all_words, sketch_axis }

// Each is (start, end, period).
fn runs_in(text: Str) -> List<(Int, Int, Int)> {
  (lines, pinned) = sketch_axis(text)
  find(lines, pinned).map(run => (Int(run.start), Int(run.end), Int(run.period))).sorted()
}

expect find([], []).is_empty()
expect runs_in("abc") == []
expect runs_in("[aaaa]") == [(1, 5, 1)]
expect runs_in("[abcabcab]") == [(1, 9, 3)]
expect runs_in("aabaab") == [(0, 2, 1), (0, 6, 3), (3, 5, 1)]
expect runs_in("aaAaaa") == [(0, 2, 1), (3, 6, 1)]

fn repeats(text: Str, start: Int, end: Int, period: Int) -> Bool {
  part = text.bytes.slice(start, end) else return false
  part.all(letter => letter is 'a'..='z') and part[period..] == part[..part.size - period]
}

// Tries every span with every period.
fn model_runs_in(text: Str) -> List<(Int, Int, Int)> {
  var found = List<(Int, Int, Int)>()
  for start in 0..text.size {
    for end in start..=text.size {
      for period in 1..=(end - start) / 2 {
        if not repeats(text, start, end, period) { continue }
        if not repeats(text, start - 1, end, period) and not repeats(text, start, end + 1, period) {
          found.push((start, end, period))
        }

        break
      }
    }
  }

  found
}

test "every short axis has the runs that a slow search finds" {
  for word in all_words("ab", 11) + all_words("abcA", 6) {
    expect runs_in(word) == model_runs_in(word)
  }
}
