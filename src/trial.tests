import ./old_writer { old_panel }
import ./picture { Axis }
import ./sketches { sketch }
import ./stretch { Stretch }

type Shade = u8 where it < 3
type Copies = Int where 1 <= it <= 5

// Random pixels seldom repeat, so an axis is generated as motifs, each with a number of copies.
fn shades_of(motifs: [(List<Shade>, Copies)]) -> List<Shade> {
  var shades: List<Shade> = [0]
  for (motif, copies) in motifs.first_items(6) {
    for _ in 0..copies { shades.extend(motif.first_items(5)) }
  }

  shades
}

fn is_fixed_at(axis: [Band], at: Int) -> Bool {
  axis.filter(band => band.start <= at < band.end).map(band => band.kind) == [:fixed]
}

test "generated artwork passes, with its ornament in fixed bands" (
  across: List<(List<Shade>, Copies)>,
  down: List<(List<Shade>, Copies)>,
  marks: List<(u8, u8)>,
  border: Shade?,
) {
  (xs, ys) = (shades_of(across), shades_of(down))
  art = Picture { width: xs.size, rows: ys.map(y => xs.map(x => u32(3 * y + x))) }
  places = marks.first_items(4).map(((x, y)) => (Int(x) % xs.size, Int(y) % ys.size))
  var layer = Picture { width: xs.size, rows: ys.map(_ => xs.map(_ => u32(0))) }
  for (x, y) in places { layer.rows[y][x] = 0xff }

  planned = Panel(art, layer, border.map(width => Size(width)))
  verify(panel_file.encode(planned), planned, art)
  for (x, y) in places {
    expect is_fixed_at(planned.columns, x) and is_fixed_at(planned.rows, y)
  }

  minimum = planned.minimum_size()
  narrower = Dimensions { ..minimum, width: minimum.width - 1 }
  shorter = Dimensions { ..minimum, height: minimum.height - 1 }
  for size in [narrower, shorter] {
    expect old_module.draw(panel_file.encode(planned), size) fails glue.LibraryError { .. }
  }
}

test "counts and lengths that need two bytes reach the old module" {
  motif = List.filled_by(300, at => u32(at))
  pairs = List.filled_by(600, at => u32(at / 2))
  art = Picture { width: 600, rows: pairs.map(y => (motif + motif).map(x => 1000 * y + x)) }

  planned = Panel(art, none, 0)
  expect planned.columns == [Band { kind: :repeated, start: 0, end: 600, stored: 300 }]
  expect planned.rows.size == 300
  verify(panel_file.encode(planned), planned, art)
}

const framed = "ab-=-=-=cd efghghghij ||xxxxxx!| ||xxxxxx!| kl------mn op------qr"

test "a file with any byte changed doesn't pass" {
  art = sketch(framed)
  planned = Panel(art, none, none)
  for at in 0..panel_file.encode(planned).size {
    var file = panel_file.encode(planned)
    file[at] ^= 1
    expect verify(file, planned, art) fails _
  }
}

const dashed = "a-=-=b |xxxx| |xxxx| c-=-=d"

// At the original size, at the minimum, with the columns doubled, and with the rows doubled.
const dashed_drawings: List<Text> = [
  dashed,
  "a-=b |xx| c-=d",
  "a-=-=-=-=b |xxxxxxxx| c-=-=-=-=d",
  "a-=b |xx| |xx| |xx| |xx| c-=d",
]

test "one wrong pixel in any of the four drawings doesn't pass" {
  art = sketch(dashed)
  planned = Panel(art, none, none)
  wrong = each(0..4)
  for right in dashed_drawings[..wrong] { OldModule.draw_pixels.answer_next(sketch(right).flat()) }

  drawing = sketch(dashed_drawings[wrong])
  var pixels = drawing.flat()
  pixels[each(0..pixels.size)] ^= 1
  OldModule.draw_pixels.answer_next(pixels)

  size = drawing.size()
  expect verify(panel_file.encode(planned), planned, art) fails Mismatch.wrong_drawing(size)
}

test "one wrong side in the measured sizes doesn't pass" {
  art = sketch(dashed)
  planned = Panel(art, none, none)
  var sides: List<Size> = [6, 4, 4, 3]
  sides[each(0..4)] += each(-1, 1)
  OldModule.measure.answer_next(Sizes {
    original: Dimensions { width: sides[0], height: sides[1] },
    minimum: Dimensions { width: sides[2], height: sides[3] },
  })

  expect verify(panel_file.encode(planned), planned, art) fails Mismatch.wrong_sizes(_)
}

test "a file whose sizes are right, but that stretches the ornament, doesn't pass" {
  (art, layer, other_layer) = each(("aabb", "..##", "##.."), ("a a b b", ". . # #", "# # . ."))
  file = panel_file.encode(Panel(sketch(art), sketch(other_layer), none))
  expect old_module.draw(file, sketch(art).size()) == sketch(art)
  expect verify(
    file,
    Panel(sketch(art), sketch(layer), none),
    sketch(art),
  ) fails Mismatch.wrong_drawing(_)
}

test "the old writer's file doesn't pass, though it's right at its original size" {
  art = sketch(framed)
  file = old_panel(art, 2)
  expect old_module.draw(file, art.size()) == art
  expect verify(file, Panel(art, none, 2), art) fails Mismatch.wrong_sizes(_)
}

test "where the old writer was right, a smaller file draws the same at every size" {
  art = sketch("a-----b |xxxxx| |xxxxx| |xxxxx| c_____d")
  (before, after) = (old_panel(art, 1), panel_file.encode(Panel(art, none, none)))
  expect after.size < before.size

  size = Dimensions { width: each(3..12), height: each(3..8) }
  expect old_module.draw(after, size) == old_module.draw(before, size)
}

test "drawn at any one size, generated states take each pixel from the same place" (
  across: [List<(List<Shade>, Copies)>; 2],
  down: [List<(List<Shade>, Copies)>; 2],
  extra: (u8, u8),
) {
  // Each state is cut or tiled to the first one's size.
  (width, height) = (shades_of(across[0]).size, shades_of(down[0]).size)
  states = List.filled_by(2, state => {
    (xs, ys) = (shades_of(across[state]), shades_of(down[state]))
    rows = List.filled_by(height, y => {
      List.filled_by(width, x => u32(3 * ys[y % ys.size] + xs[x % xs.size]))
    })

    Picture { width, rows }
  })

  panels = panel.in_step(states, [], none)
  for at, made in panels { verify(panel_file.encode(made), made, states[at]) }

  minimum = panels[0].minimum_size()
  size = Dimensions {
    width: minimum.width + if minimum.width < width { Int(extra.0) } else { 0 },
    height: minimum.height + if minimum.height < height { Int(extra.1) } else { 0 },
  }

  places = places_drawn(panels[0], size)
  for at, made in panels {
    expect places_drawn(made, size) == places
    pixels = states[at].flat()
    expect old_module.draw(panel_file.encode(made), size).flat()
      == places.map(place => pixels[place])
  }
}

test "drawn at any size, each line outside the given ranges appears just once" (
  first: (Shade, Copies),
  parts: List<(Shade, Copies)>,
  extra: u8,
) {
  // Each part is a gap and then a range. The artwork is plain, so any of it could have grown.
  axis = each(Axis.all)
  var ranges = List<Stretch>(), length = 0
  for (gap, copies) in [first] + parts.first_items(7) {
    start = length + gap
    length = start + 1 + copies
    ranges.insert(0, Stretch { line: 1, axis, start, end: length })
  }

  length += each(0, 3)
  art = sketch(if axis is :columns { "a".repeat(length) } else { "a ".repeat(length) })
  made = panel.in_step([art], [], none, ranges)[0]
  verify(panel_file.encode(made), made, art)

  minimum = length - ranges.sum(range => range.end - range.start - 1)
  for side in [minimum, minimum + 1, length - 1, length + 1, minimum + extra] {
    (width, height) = if axis is :columns { (side, 1) } else { (1, side) }
    places = places_drawn(made, Dimensions { width, height })
    for at in 0..length {
      if not ranges.any(range => range.start <= at < range.end) {
        expect places.count(place => place == u32(at)) == 1
      }
    }
  }
}

// Draws the panel with each stored pixel replaced by its place in the artwork.
fn places_drawn(made: Panel, size: Dimensions) -> List<Pixel> {
  width = made.columns.sum(band => band.length())
  var file = panel_file.encode(made)
  file.truncate(file.size - 4 * made.stored.flat().size)
  for y in panel.stored_lines(made.rows) {
    for x in panel.stored_lines(made.columns) { file.put_be32(u32(y * width + x)) }
  }

  old_module.draw(file, size).flat()
}
