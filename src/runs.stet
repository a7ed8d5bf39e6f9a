// Finds where a picture's columns, or its rows, are identical or repeat.

// The lines in start..end, each of which is the same as the one that's `period` further on. It
// holds its motif at least twice. With a period of 1, all of its lines are identical.
pub data Run { start: Size, end: Size, period: Size }
  where period >= 1 and start + 2 * period <= end

pub fn Run.length(self) -> Size { @end - @start }

// Leaves out any part of a motif at the run's end.
pub fn Run.whole_length(self) -> Size { @length() - @length() % @period }

// A band stores just one of the run's whole copies.
pub fn Run.lines_saved(self) -> Size { @whole_length() - @period }

// The part in start..end, if that still holds the motif twice.
pub fn Run.between(self, start: Size, end: Size) -> Run? {
  if start + 2 * @period <= end { Run { start, end, period: @period } } else { none }
}

// The run really does repeat in `lines`, and none of its lines is pinned.
pub spec fn is_run_of<T: Exact + Equal>(run: Run, lines: [T], pinned: [Bool]) -> Bool {
  run.end <= lines.size
    and run.end <= pinned.size
    and every at in run.start + run.period..run.end { lines[at] == lines[at - run.period] }
    and every at in run.start..run.end { not pinned[at] }
}

// Returns each run at its full length and with its shortest period. No run has a pinned line, which
// is one that has to stay fixed.
pub fn find<T: Key + Copy>(lines: [T], pinned: [Bool]) -> List<Run> {
  require pinned.size == lines.size
  claim every run in result { is_run_of(run, lines, pinned) }

  ids = line_ids(lines)
  var runs = List<Run>(), spans = Set<(Size, Size)>()
  for period in 1..=lines.size / 2 {
    for run in find_with_period(ids, pinned, period) {
      // A run turns up again at each multiple of its period.
      if spans.has((run.start, run.end)) { continue }
      spans.add((run.start, run.end))
      runs.push(run)
    }
  }

  runs
}

// Names each line by the first one that's identical to it, so that the search compares no pixels.
fn line_ids<T: Key + Copy>(lines: [T]) -> List<Size> {
  claim result.size == lines.size
  claim every at, id in result { id < lines.size and lines[id] == lines[at] }

  var first_seen = Map<T, Size>(), ids = List<Size>()
  for at, line in lines {
    invariant every seen, id in first_seen { id < at and lines[id] == seen }

    ids.push(first_seen.get_or_insert(line, at))
  }

  ids
}

fn find_with_period(ids: [Size], pinned: [Bool], period: Size) -> List<Run> {
  require pinned.size == ids.size and period >= 1
  claim every run in result { is_run_of(run, ids, pinned) }

  var runs = List<Run>(), start = 0
  while start + 2 * period <= ids.size {
    var end = start + period
    while end < ids.size
        and ids[end] == ids[end - period]
        and not pinned[end]
        and not pinned[end - period] {
      end += 1
    }

    if start + 2 * period <= end { runs.push(Run { start, end, period }) }
    start = end - period + 1
  }

  runs
}
