// Divides a picture's columns, or its rows, into fixed, stretched and repeated bands.
import ./contest
import ./runs { Run, is_run_of }

pub type Kind = fixed | stretched | repeated

// The lines in start..end. A panel stores the first `stored` of them, and the rest are copies.
pub data Band { kind: Kind, start: Size, end: Size, stored: Size } where 1 <= stored <= end - start

pub fn Band.length(self) -> Size { @end - @start }

// How many lines of a border are at each end of an axis.
pub data Ends { first: Size, last: Size }

// Each line of 0..size is in exactly one band, and the bands are in order.
pub spec fn covers(bands: [Band], size: Int) -> Bool {
  if bands.is_empty() { return size == 0 }
  bands[0].start == 0
    and bands[bands.size - 1].end == size
    and every at in 1..bands.size { bands[at - 1].end == bands[at].start }
}

// Copies of the band's stored lines give all of its lines, and its kind is true of them. Any lines
// at all are one copy of themselves, so a band that can grow needs two.
pub spec fn is_true_to<T: Exact + Equal>(band: Band, lines: [T]) -> Bool {
  band.end <= lines.size
    and every at in band.start..band.end {
      lines[at] == lines[band.start + (at - band.start) % band.stored]
    }
    and match band.kind {
      :fixed => band.stored == band.end - band.start
      :stretched => band.stored == 1
      :repeated => (band.end - band.start) % band.stored == 0
    }
    and (band.kind is :fixed or 2 * band.stored <= band.end - band.start)
}

// The band is fixed, or else none of its lines is true in `flags`.
pub spec fn keeps_fixed(band: Band, flags: [Bool]) -> Bool {
  band.kind is :fixed
    or (band.end <= flags.size and every at in band.start..band.end { not flags[at] })
}

// A line is `marked` if ornament is marked anywhere along it. It's `pinned`, and so stays fixed, if
// it's marked or in the border. If there's no border, the corners are guessed.
pub fn divide<T: Key + Copy>(lines: [T], marked: [Bool], border: Ends?) -> List<Band> {
  require marked.size == lines.size
  claim covers(result, lines.size)
  claim every band in result { is_true_to(band, lines) and keeps_fixed(band, marked) }
  claim if border is some(ends) {
    every band in result {
      band.kind is :fixed or (ends.first <= band.start and band.end <= lines.size - ends.last)
    }
  }

  size = lines.size
  pinned = List.filled_by(size, at => marked[at] or is_in_border(at, size, border))
  candidates = runs.find(lines, pinned)
  rim = contest.guess_rim(size, has_border: border is not none)
  flexible = contest.choose_winners(candidates, size, rim).map(run => flexible_band(run))
  prove every band in flexible { is_true_to(band, lines) and keeps_fixed(band, pinned) } by {
    cut_band_is_true(band, candidates, lines, pinned)
  }

  prove every band in flexible { not pinned[band.start] and not pinned[band.end - 1] }

  fill_with_fixed(flexible, size)
}

fn is_in_border(at: Size, size: Size, border: Ends?) -> Bool {
  border is some(ends) and (at < ends.first or at >= size - ends.last)
}

// The band is two or more whole copies of the run's motif.
spec fn is_cut_from(band: Band, run: Run) -> Bool {
  run.start <= band.start
    and band.end <= run.end
    and band.stored == run.period
    and (band.end - band.start) % band.stored == 0
    and 2 * band.stored <= band.end - band.start
    and (band.kind is :repeated or (band.kind is :stretched and band.stored == 1))
}

// A part of a motif at the run's end is left out, so the band ends where its motif does even when
// it has shrunk to one copy.
fn flexible_band(run: Run) -> Band {
  claim is_cut_from(result, run)

  Band {
    kind: if run.period == 1 { :stretched } else { :repeated },
    start: run.start,
    end: run.start + run.whole_length(),
    stored: run.period,
  }
}

proof fn cut_band_is_true<T: Exact + Equal>(
  band: Band,
  candidates: [Run],
  lines: [T],
  pinned: [Bool],
) {
  require every run in candidates { is_run_of(run, lines, pinned) }
  require any run in candidates { is_cut_from(band, run) }
  claim is_true_to(band, lines) and keeps_fixed(band, pinned)

  prove every at in band.start..band.end {
    lines[at] == lines[band.start + (at - band.start) % band.stored]
  } by {
    matches_first_copy(band, lines, at)
  }
}

// If each copy of a motif matches the one before it, then each matches the first.
proof fn matches_first_copy<T: Exact + Equal>(band: Band, lines: [T], at: Int) {
  require band.start <= at < band.end <= lines.size
  require every later in band.start + band.stored..band.end {
    lines[later] == lines[later - band.stored]
  }

  claim lines[at] == lines[band.start + (at - band.start) % band.stored]

  if at >= band.start + band.stored { matches_first_copy(band, lines, at - band.stored) }
}

// Two bands that have a line in common are the same band.
pub spec fn are_apart(bands: [Band]) -> Bool {
  every band in bands {
    every other in bands {
      band == other or band.end <= other.start or other.end <= band.start
    }
  }
}

// Puts the flexible bands in order, with a fixed band in each gap.
pub fn fill_with_fixed(flexible: [Band], size: Size) -> List<Band> {
  require every band in flexible { band.end <= size }
  claim covers(result, size)
  claim every band in result {
    flexible.has(band)
      or (band.kind is :fixed and band.stored == band.end - band.start and band.end <= size)
  }

  claim if are_apart(flexible) {
    every band in flexible { result.has(band) }
  }

  by_start = Map.of(flexible, band => (band.start, band))
  var bands = List<Band>(), start = 0
  while start < size {
    // The lines before `start` have their bands, and no flexible band has been passed over.
    invariant start <= size and covers(bands, start)
    invariant if are_apart(flexible) {
      every band in flexible {
        start <= band.start or (band.end <= start and bands.has(band))
      }
    }

    var end = start
    while end < size and not by_start.has(end) { end += 1 }

    band = by_start.get(start) else Band { kind: :fixed, start, end, stored: end - start }
    bands.push(band)
    start = band.end
  }

  bands
}
