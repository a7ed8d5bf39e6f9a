// Decides which of an axis's runs become bands, and which gets the lines where they overlap.
import ./runs { Run }

spec fn is_part_of(part: Run, run: Run) -> Bool {
  run.start <= part.start and part.end <= run.end and part.period == run.period
}

spec fn is_part_of_any(part: Run, among: [Run]) -> Bool {
  any run in among { is_part_of(part, run) }
}

spec fn overlap(run: Run, other: Run) -> Bool { run.start < other.end and other.start < run.end }

spec fn lines_in_copies(run: Run) -> Int { (run.end - run.start) / run.period * run.period }

// It saves more lines, or as many with a shorter motif, or else it's just the earlier one.
spec fn outranks(run: Run, other: Run) -> Bool {
  (saved, other_saved) = (lines_in_copies(run) - run.period, lines_in_copies(other) - other.period)
  if saved != other_saved { return saved > other_saved }
  if run.period != other.period { run.period < other.period } else { run.start < other.start }
}

// It's a part of a candidate, reaches past the `rim` lines at each end, and has at least half as
// many lines in its band as the best run has.
spec fn may_become_band(run: Run, candidates: [Run], size: Int, rim: Int, best: Run?) -> Bool {
  is_part_of_any(run, candidates)
    and rim < run.end
    and rim < size - run.start
    and if best is some(first) { lines_in_copies(first) <= 2 * lines_in_copies(run) }
}

// How many lines at each end of an axis are guessed to be the frame. A thick outline has identical
// lines too, so a run has to reach past the outer quarter. A border leaves nothing to guess.
pub fn guess_rim(size: Size, has_border: Bool) -> Size {
  if has_border { 0 } else { size / 4 }
}

fn lies_in_rim(run: Run, size: Size, rim: Size) -> Bool {
  run.end <= rim or run.start >= size - rim
}

// Beside a long run, a short one is likely to be part of a drawing, such as a gem's flat top.
fn is_too_short(run: Run, best: Run) -> Bool { 2 * run.whole_length() < best.whole_length() }

// Picks runs that don't overlap, beginning with those that save the most lines. A run is dropped if
// it lies wholly in the `rim` lines at either end, or if its band would be less than half as long
// as the first winner's.
pub fn choose_winners(candidates: [Run], size: Size, rim: Size) -> List<Run> {
  require every run in candidates { run.end <= size }
  claim every winner in result {
    may_become_band(winner, candidates, size, rim, result.first())
      and not outranks(winner, result[0])
      and every other in result { other == winner or not overlap(other, winner) }
  }

  // No run, and nothing that's left of one, loses its lines only to runs that it outranks.
  claim every rival: Run {
    if may_become_band(rival, candidates, size, rim, result.first()) {
      any winner in result { overlap(winner, rival) and not outranks(rival, winner) }
    }
  }

  var winners = List<Run>(), taken = List.filled(size, false)
  var waiting = Heap.of(copy candidates, goes_first)
  while pop_free(edit waiting, taken) is some(run) {
    decreases total_length(waiting.items())
    invariant taken.size == size and is_heap(waiting.items(), goes_first)
    invariant every at in 0..size {
      taken[at] == any winner in winners { winner.start <= at < winner.end }
    }

    invariant every entry in waiting.items() { is_part_of_any(entry, candidates) }
    invariant if winners.first() is some(best) {
      every entry in waiting.items() { not outranks(entry, best) }
    }

    invariant every winner in winners {
      may_become_band(winner, candidates, size, rim, winners.first())
    }

    invariant every winner in winners { not outranks(winner, winners[0]) }
    invariant every winner in winners {
      every other in winners { other == winner or not overlap(other, winner) }
    }

    // A rival has lost fairly, or else it's untouched and still waiting.
    invariant every rival: Run {
      if may_become_band(rival, candidates, size, rim, winners.first()) {
        any winner in winners { overlap(winner, rival) and not outranks(rival, winner) }
          or (is_free(rival, taken) and is_part_of_any(rival, waiting.items()))
      }
    }

    proof parts_rank_no_higher()
    if lies_in_rim(run, size, rim) { continue }
    if winners.first() is some(best) and is_too_short(run, best) { continue }

    // The first line that it shared with a winner would be taken.
    prove every winner in winners { not overlap(winner, run) } by {
      prove taken[max(winner.start, run.start)] or not overlap(winner, run)
    }

    for at in run.start..run.end { taken[at] = true }
    winners.push(run)
  }

  winners
}

fn goes_first(run: Run, other: Run) -> Bool {
  claim result == outranks(run, other)

  (other.lines_saved(), run.period, run.start) < (run.lines_saved(), other.period, other.start)
}

spec fn is_free(run: Run, taken: [Bool]) -> Bool {
  run.end <= taken.size and every at in run.start..run.end { not taken[at] }
}

spec fn total_length(among: [Run]) -> Int { among.sum(run => run.end - run.start) }

// Losing lines never helps a run, so one can wait in the heap by the rank that it had before.
proof fn parts_rank_no_higher() {
  claim every part: Run {
    every run: Run {
      if is_part_of(part, run) {
        lines_in_copies(part) <= lines_in_copies(run) and not outranks(part, run)
      }
    }
  }
}

// Removes the best run that has no line taken. One that has competes with what it has left.
fn pop_free(edit waiting: Heap<Run>, taken: [Bool]) -> Run? {
  proved require is_heap(waiting.items(), goes_first)
  proved require every entry in waiting.items() { entry.end <= taken.size }
  claim is_heap(waiting.items(), goes_first)
  claim every entry in waiting.items() { is_part_of_any(entry, old waiting.items()) }
  claim if result is some(run) {
    is_free(run, taken)
      and is_part_of_any(run, old waiting.items())
      and total_length(waiting.items()) < total_length(old waiting.items())
      and every entry in waiting.items() { not outranks(entry, run) }
  }

  claim every rival: Run {
    if is_free(rival, taken) and is_part_of_any(rival, old waiting.items()) {
      result is some(run) and (is_part_of(rival, run) or is_part_of_any(rival, waiting.items()))
    }
  }

  while waiting.pop(goes_first) is some(run) {
    decreases total_length(waiting.items())
    invariant is_heap(waiting.items(), goes_first)
    invariant total_length(waiting.items()) <= total_length(old waiting.items())
    invariant every entry in waiting.items() { is_part_of_any(entry, old waiting.items()) }
    invariant every rival: Run {
      if is_free(rival, taken) and is_part_of_any(rival, old waiting.items()) {
        is_part_of_any(rival, waiting.items())
      }
    }

    if not taken[run.start..run.end].has(true) { return run }
    push_remains(edit waiting, run, taken)
  }

  none
}

// Adds the part on each side of the first lines that the run has lost, if it holds the motif twice.
fn push_remains(edit waiting: Heap<Run>, run: Run, taken: [Bool]) {
  proved require is_heap(waiting.items(), goes_first)
  proved require run.end <= taken.size and not is_free(run, taken)
  claim is_heap(waiting.items(), goes_first)
  claim every entry in waiting.items() {
    (old waiting.items()).has(entry) or is_part_of(entry, run)
  }

  claim every entry in old waiting.items() { waiting.items().has(entry) }
  claim total_length(waiting.items()) < total_length(old waiting.items()) + run.end - run.start
  claim every rival: Run {
    if is_part_of(rival, run) and is_free(rival, taken) { is_part_of_any(rival, waiting.items()) }
  }

  var lost = run.start
  while not taken[lost] { lost += 1 }
  var rest = lost + 1
  while rest < run.end and taken[rest] { rest += 1 }

  if run.between(run.start, lost) is some(part) { waiting.push(part, goes_first) }
  if run.between(rest, run.end) is some(part) { waiting.push(part, goes_first) }
}
