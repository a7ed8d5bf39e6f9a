// Tells the designer what became of their artwork.
import ./bands { Band }
import ./panel { Panel }
import ./panel_format { smallest_length }
import ./picture { Dimensions }

// The report begins with the artwork's size, and the smallest size that panel.h gives the panel.
pub spec fn tells_sizes(text: [u8], planned: Panel, original: Dimensions) -> Bool {
  text.starts_with(
    "original size "
      + size_text(original.width, original.height)
      + ", minimum size "
      + size_text(smallest_length(planned.columns), smallest_length(planned.rows))
      + ", "
  )
}

spec fn size_text(width: Int, height: Int) -> [u8] {
  signed_decimal(width) + "x" + signed_decimal(height)
}

pub fn describe(planned: Panel, original: Dimensions, file_bytes: Size) -> Text {
  claim tells_sizes(result, planned, original)

  var lines: List<Text> = [
    "original size {original}, minimum size {planned.minimum_size()}, {file_bytes} bytes",
  ]
  lines.append(describe_axis("columns", "width", planned.columns))
  lines.append(describe_axis("rows", "height", planned.rows))
  lines.join("\n")
}

fn describe_axis(title: Str, dimension: Str, axis: [Band]) -> List<Text> {
  note = if is_rigid(axis) {
    " (nothing stretches or repeats, so the {dimension} can't change)"
  } else {
    ""
  }

  ["{title}{note}"] + axis.map(band => describe_band(band))
}

fn is_rigid(axis: [Band]) -> Bool { axis.all(band => band.kind is :fixed) }

fn describe_band(band: Band) -> Text {
  place = if band.length() == 1 { "{band.start}" } else { "{band.start}-{band.end - 1}" }
  motif = if band.kind is :repeated { " every {band.stored}" } else { "" }
  "  {place.pad_end(11)} {band.kind.name}{motif}"
}

pub const sizes_header = "file,width,height,minimum_width,minimum_height,grows\n"

// The line begins with the file's name, the artwork's size and the smallest that panel.h allows.
pub spec fn lists_sizes(line: [u8], file_name: [u8], planned: Panel, original: Dimensions) -> Bool {
  line.starts_with(
    file_name
      + ","
      + signed_decimal(original.width)
      + ","
      + signed_decimal(original.height)
      + ","
      + signed_decimal(smallest_length(planned.columns))
      + ","
      + signed_decimal(smallest_length(planned.rows))
      + ","
  )
}

// A panel's line in a kit's sizes.csv.
pub fn sizes_line(file_name: Str, planned: Panel, original: Dimensions) -> Text {
  claim lists_sizes(result, file_name, planned, original)

  minimum = planned.minimum_size()
  grows = growth(is_rigid(planned.columns), is_rigid(planned.rows))
  "{file_name},{original.width},{original.height},{minimum.width},{minimum.height},{grows}\n"
}

table growth(has_rigid_width: Bool, has_rigid_height: Bool) -> Str {
  false | false => "both"
  false | true  => "width"
  true  | false => "height"
  true  | true  => "neither"
}
