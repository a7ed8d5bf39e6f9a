// A grid of colored pixels.

// A color, as 0xRRGGBBAA.
pub type Pixel = u32

// In an ornament layer, each pixel that isn't fully transparent is a mark.
pub fn is_mark(pixel: Pixel) -> Bool { (pixel & 0xff) != 0 }

// One row or one column of a picture.
pub type Line = List<Pixel>

pub type Axis = columns | rows

pub data Dimensions { width: Size, height: Size }

Dimensions is Shown {
  fn text(self) -> LogLine { "{@width}x{@height}" }
}

// How many lines there are on this axis.
pub fn Dimensions.length(self, axis: Axis) -> Size {
  match axis {
    :columns => @width
    :rows => @height
  }
}

pub data Picture { width: Size, rows: List<Line> } where every row in rows { row.size == width }

pub spec fn is_listed_in(image: Picture, size: Dimensions, pixels: [Pixel]) -> Bool {
  image.width == size.width and image.rows.size == size.height and every y, row in image.rows {
    every x, pixel in row { pixels.get(y * size.width + x) == pixel }
  }
}

// Makes a picture from pixels that are listed a row at a time, as C holds them.
pub fn Picture.from_flat(size: Dimensions, pixels: [Pixel]) -> Picture {
  require pixels.size == size.width * size.height
  claim is_listed_in(result, size, pixels)

  width = size.width
  Picture { width, rows: List.filled_by(size.height, y => copy pixels[y * width..(y + 1) * width]) }
}

pub fn Picture.flat(self) -> List<Pixel> {
  var pixels = List<Pixel>()
  for row in @rows { pixels.extend(row) }
  pixels
}

pub fn Picture.size(self) -> Dimensions {
  claim result.width == @width and result.height == @rows.size  // Other claims rest on this.

  Dimensions { width: @width, height: @rows.size }
}

pub fn Picture.has_size_of(self, other: Picture) -> Bool {
  @width == other.width and @rows.size == other.rows.size
}

pub spec fn columns_of(image: Picture) -> [[Pixel]] {
  claim result.size == image.width and every column in result { column.size == image.rows.size }
  claim every x, column in result {
    every y, pixel in column { pixel == image.rows[y][x] }
  }

  range_list(0, image.width).map(x => image.rows.map(row => row[x]))
}

pub spec fn lines_of(image: Picture, axis: Axis) -> [[Pixel]] {
  match axis {
    :columns => columns_of(image)
    :rows => image.rows
  }
}

pub fn Picture.line(self, axis: Axis, at: Size) -> Line {
  require at < @size().length(axis)
  claim result == lines_of(self, axis)[at]

  match axis {
    :columns => @rows.map(row => row[at])
    :rows => copy @rows[at]
  }
}

pub fn Picture.has_mark(self, axis: Axis, at: Size) -> Bool {
  require at < @size().length(axis)

  match axis {
    :columns => @rows.any(row => is_mark(row[at]))
    :rows => @rows[at].any(pixel => is_mark(pixel))
  }
}

// Returns the picture that's made of the columns at `xs` and the rows at `ys`, in that order.
pub fn Picture.select(self, xs: [Size], ys: [Size]) -> Picture {
  Picture { width: xs.size, rows: ys.map(y => xs.map(x => @rows[y][x])) }
}
