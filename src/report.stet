// Tells the designer what became of their artwork.
import ./bands { Band }
import ./panel { Panel }
import ./picture { Dimensions }

pub fn describe(planned: Panel, original: Dimensions, file_bytes: Size) -> Text {
  var lines: List<Text> = [
    "original size {original}, minimum size {planned.minimum_size()}, {file_bytes} bytes",
  ]
  lines.append(describe_axis("columns", "width", planned.columns))
  lines.append(describe_axis("rows", "height", planned.rows))
  lines.join("\n")
}

fn describe_axis(title: Str, dimension: Str, axis: [Band]) -> List<Text> {
  is_rigid = axis.all(band => band.kind is :fixed)
  note = if is_rigid {
    " (nothing stretches or repeats, so the {dimension} can't change)"
  } else {
    ""
  }

  ["{title}{note}"] + axis.map(band => describe_band(band))
}

fn describe_band(band: Band) -> Text {
  place = if band.length() == 1 { "{band.start}" } else { "{band.start}-{band.end - 1}" }
  motif = if band.kind is :repeated { " every {band.stored}" } else { "" }
  "  {place.pad_end(11)} {band.kind.name}{motif}"
}
