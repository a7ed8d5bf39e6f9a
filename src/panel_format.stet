// Restates legacy/panel.h for claims to use. None of this runs, and it shares no code with the
// writer.
import ./bands { Band, covers }

// The axis's length in the artwork.
pub spec fn original_length(axis: [Band]) -> Int { axis.sum(band => band.end - band.start) }

pub spec fn stored_length(axis: [Band]) -> Int { axis.sum(band => band.stored) }

// The axis's length when each band has shrunk as far as its kind allows.
pub spec fn smallest_length(axis: [Band]) -> Int {
  axis.sum(band => match band.kind {
    :fixed => band.end - band.start
    :stretched => 1
    :repeated => band.stored
  })
}

// The old module takes a file with any other axis for a damaged one.
pub spec fn is_valid_axis(axis: [Band]) -> Bool {
  1 <= original_length(axis) <= 65_535
    and covers(axis, original_length(axis))
    and every band in axis {
      if band.kind is :fixed { band.stored == band.end - band.start }
    }
}

pub proof fn lengths_add_up(axis: [Band], size: Int) {
  require covers(axis, size)
  claim original_length(axis) == size

  if axis.last() is some(last) { lengths_add_up(axis[..axis.size - 1], last.start) }
}
