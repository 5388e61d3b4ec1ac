// Finds out whether the probe went dead during a recording.

import ./windows { Span }

// Even a shut trap makes faint noise, so flat windows would make a pause that the trap never took.
pub fn has_dropout(powers: [F64], min_stretch: Span) -> Bool {
  claim result == has_flat_stretch(powers, min_stretch.units)

  width = min_stretch.units
  var flat_count = 0
  for at, power in powers {
    invariant 0 <= flat_count < width and is_flat(powers, at - flat_count, at)
    invariant flat_count == at or powers[at - flat_count - 1] != 0.0

    flat_count = if power == 0.0 { flat_count + 1 } else { 0 }
    if flat_count == width { return true }
  }

  false
}

// Whether there are `width` flat windows in a row.
pub spec fn has_flat_stretch(powers: [F64], width: Int) -> Bool {
  any end in width..=powers.size { is_flat(powers, end - width, end) }
}

spec fn is_flat(powers: [F64], start: Int, end: Int) -> Bool {
  0 <= start and end <= powers.size and every at in start..end { powers[at] == 0.0 }
}
