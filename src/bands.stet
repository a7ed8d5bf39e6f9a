// Divides a picture's columns, or its rows, into fixed, stretched and repeated bands.
import ./picture { Line }
import ./runs { Run }

pub type Kind = fixed | stretched | repeated

// The lines in start..end. A panel stores the first `stored` of them, and the rest are copies.
pub data Band { kind: Kind, start: Size, end: Size, stored: Size } where 1 <= stored <= end - start

pub fn Band.length(self) -> Size { @end - @start }

// A line that's true in `ornament` stays fixed. So do the `border` lines at each end, which hold
// the corners. If there's no border, the corners are guessed.
pub fn divide(lines: [Line], ornament: [Bool], border: Size?) -> List<Band> {
  require ornament.size == lines.size

  size = lines.size
  pinned = List.filled_by(size, at => ornament[at] or is_in_border(at, size, border))

  // A thick outline has identical lines too, so a band has to reach past the outer quarter.
  rim = if border is none { size / 4 } else { 0 }
  fill_with_fixed(choose_flexible(runs.find(lines, pinned), size, rim), size)
}

fn is_in_border(at: Size, size: Size, border: Size?) -> Bool {
  border is some(width) and (at < width or at >= size - width)
}

// Picks runs that don't overlap, beginning with those that save the most lines.
fn choose_flexible(candidates: [Run], size: Size, rim: Size) -> List<Band> {
  var chosen = List<Band>(), taken = List.filled(size, false)
  for candidate in candidates.sorted_by(run => (run.period - run.length(), run.period, run.start)) {
    run = free_part(candidate, taken) else continue
    band = flexible_band(run)
    if band.end <= rim or band.start >= size - rim { continue }

    // Beside a long run, a short one is likely to be part of a drawing, such as a gem's flat top.
    if chosen.first() is some(best) and 2 * band.length() < best.length() { continue }

    for at in run.start..run.end { taken[at] = true }
    chosen.push(band)
  }

  chosen
}

// Returns the first part of the run that isn't taken, if that still holds its motif twice.
fn free_part(run: Run, taken: [Bool]) -> Run? {
  var start = run.start
  while start < run.end and taken[start] { start += 1 }
  var end = start
  while end < run.end and not taken[end] { end += 1 }

  if start + 2 * run.period <= end { Run { start, end, period: run.period } } else { none }
}

// A part of a motif at the run's end is left out, so the band ends where its motif does even when
// it has shrunk to one copy.
fn flexible_band(run: Run) -> Band {
  Band {
    kind: if run.period == 1 { :stretched } else { :repeated },
    start: run.start,
    end: run.end - run.length() % run.period,
    stored: run.period,
  }
}

// Puts the flexible bands in order, with a fixed band in each gap.
fn fill_with_fixed(flexible: [Band], size: Size) -> List<Band> {
  by_start = Map.of(flexible, band => (band.start, band))
  var bands = List<Band>(), start = 0
  while start < size {
    var end = start
    while end < size and not by_start.has(end) { end += 1 }

    band = by_start.get(start) else Band { kind: :fixed, start, end, stored: end - start }
    bands.push(band)
    start = band.end
  }

  bands
}
