import ./models { model_runs_in }
import ./sketches { all_words, sketch_axis }

// Each is (start, end, period).
fn runs_in(text: Str) -> List<(Int, Int, Int)> {
  (lines, pinned) = sketch_axis(text)
  find(lines, pinned).map(run => (Int(run.start), Int(run.end), Int(run.period))).sorted()
}

expect find<Int>([], []).is_empty()
expect runs_in("abc") == []
expect runs_in("[aaaa]") == [(1, 5, 1)]
expect runs_in("[abcabcab]") == [(1, 9, 3)]
expect runs_in("aabaab") == [(0, 2, 1), (0, 6, 3), (3, 5, 1)]
expect runs_in("aaAaaa") == [(0, 2, 1), (3, 6, 1)]

test "every short axis has the runs that a slow search finds" {
  for word in all_words("ab", 11) + all_words("abcA", 6) {
    expect runs_in(word) == model_runs_in(word)
  }
}
