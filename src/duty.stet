// Finds the duty pattern of a recording's judged part, from which of its windows are loud.

import ./leads { JudgedPart }
import ./settings { Settings }
import ./wav
import ./windows { Seconds }

pub type Pattern =
  // Loud for nine tenths of the time or more, with no pause.
  | continuous
  // It has two quiet gaps or more.
  | intermittent
  // Quiet for nine tenths of the time or more, with no burst.
  | silent
  // It has fewer than two gaps, and ended too soon to be called continuous or silent.
  | too_short
  // None of those, as when it holds only one discharge.
  | irregular

// The time from the end of one burst of sound to the start of the next, with a pause in it.
pub data Gap { start: Seconds, end: Seconds }

// When a trap was heard.
pub data Duty {
  pattern: Pattern,
  // The length of the part of the recording that was judged.
  length: Seconds,
  // How much of it was loud.
  loud_time: Seconds,
  // Its quiet gaps, in order, timed from the start of the whole recording. The quiet at either end
  // of the part isn't a gap.
  gaps: List<Gap>,
} where (pattern is :intermittent) == (gaps.size >= 2)

pub fn measure(part: JudgedPart, settings: Settings) -> Duty {
  claim is_duty_of(result, part, settings)

  is_loud = part.powers.map(power => wav.dbfs(power) >= F64(settings.quiet_below_dbfs))
  measure_windows(is_loud, part.start, settings)
}

// A burst is a loud stretch of at least `min_stretch`, and a pause is a quiet one. Anything shorter
// is a knock or a slip of the probe, which neither makes a gap nor splits one in two.
//
// A gap's times are `offset` windows later than its place in `is_loud`.
fn measure_windows(is_loud: [Bool], offset: Size, settings: Settings) -> Duty {
  claim fits_windows(result, is_loud, offset, settings)

  Settings { min_stretch, min_length, .. } = settings
  spec width = min_stretch.units
  var gaps = List<Gap>(), run_start = 0
  var burst_end: Size? = none, pause_end: Size? = none
  for at, loud in is_loud {
    invariant run_start < max(at, 1)
    invariant every i in run_start..at { is_loud[i] == is_loud[run_start] }
    invariant run_start == 0 or is_loud[run_start - 1] != is_loud[run_start]
    invariant is_latest_stretch(is_loud, true, width, at, burst_end)
    invariant is_latest_stretch(is_loud, false, width, at, pause_end)
    invariant every gap in gaps { burst_end is some(end) and gap.end.units - offset < end }
    invariant has_only_gaps(gaps, is_loud, width, offset)
    invariant has_every_gap(gaps, is_loud, width, at, offset)

    if loud != is_loud[run_start] { run_start = at }
    if at + 1 - run_start < min_stretch.units { continue }
    if not loud {
      pause_end = at + 1
      continue
    }

    if burst_end is some(start) and pause_end is some(paused) and paused > start {
      gaps.push(Gap {
        start: Seconds.units(offset + start),
        end: Seconds.units(offset + run_start),
      })
    }

    burst_end = at + 1
  }

  length = Seconds.units(is_loud.size)
  loud_time = Seconds.units(is_loud.count(loud => loud))
  pattern: Pattern = if gaps.size >= 2 {
    :intermittent
  } else if length < min_length {
    :too_short
  } else if pause_end is none and loud_time * 10 >= length * 9 {
    :continuous
  } else if burst_end is none and loud_time * 10 <= length {
    :silent
  } else {
    :irregular
  }

  Duty { pattern, length, loud_time, gaps }
}

// README.md's words for the sound of a judged part. Just one Duty fits any part.
pub spec fn is_duty_of(found: Duty, part: JudgedPart, settings: Settings) -> Bool {
  is_loud = part.powers.map(power => 10.0 * power.log10() >= F64(settings.quiet_below_dbfs))
  fits_windows(found, is_loud, part.start, settings)
}

spec fn fits_windows(found: Duty, is_loud: [Bool], offset: Int, settings: Settings) -> Bool {
  Settings { min_stretch, min_length, .. } = settings
  width = min_stretch.units
  loud_count = is_loud.count(loud => loud)
  is_long_enough = is_loud.size >= min_length.units
  found.length.units == is_loud.size
    and found.loud_time.units == loud_count
    // **Rule 4.** The gaps are in the recording, none is counted twice, and none is missed.
    and has_only_gaps(found.gaps, is_loud, width, offset)
    and (every i in 1..found.gaps.size { found.gaps[i - 1].end < found.gaps[i].start })
    and has_every_gap(found.gaps, is_loud, width, is_loud.size, offset)
    // **Rule 1.** What continuous means.
    and (found.pattern is :continuous)
      == (is_long_enough
        and loud_count * 10 >= is_loud.size * 9
        and not has_stretch(is_loud, false, width))
    and (found.pattern is :silent)
      == (is_long_enough
        and loud_count * 10 <= is_loud.size
        and not has_stretch(is_loud, true, width))
    and (found.pattern is :too_short) == (not is_long_enough and found.gaps.size < 2)
}

// Whether the windows from `start` up to `end` exist, and are all loud or all quiet, as `loud`
// says.
spec fn is_stretch(is_loud: [Bool], loud: Bool, start: Int, end: Int) -> Bool {
  0 <= start and end <= is_loud.size and every i in start..end { is_loud[i] == loud }
}

spec fn has_stretch(is_loud: [Bool], loud: Bool, width: Int) -> Bool {
  any end in 0..=is_loud.size { is_stretch(is_loud, loud, end - width, end) }
}

// Whether a burst ends at `start`, the very next one begins at `end`, and there's a pause between.
spec fn is_gap(is_loud: [Bool], width: Int, start: Int, end: Int) -> Bool {
  is_stretch(is_loud, true, start - width, start)
    and is_stretch(is_loud, true, end, end + width)
    and (every between in start + 1..end + width {
      not is_stretch(is_loud, true, between - width, between)
    })
    and any paused in start + width..=end { is_stretch(is_loud, false, paused - width, paused) }
}

spec fn has_only_gaps(gaps: [Gap], is_loud: [Bool], width: Int, offset: Int) -> Bool {
  every gap in gaps {
    is_gap(is_loud, width, gap.start.units - offset, gap.end.units - offset)
  }
}

// Whether `gaps` has each gap that the first `size` windows show.
spec fn has_every_gap(gaps: [Gap], is_loud: [Bool], width: Int, size: Int, offset: Int) -> Bool {
  every end in 0..=size - width {
    every start in 0..end {
      if is_gap(is_loud, width, start, end) {
        any gap in gaps {
          gap.start.units - offset == start and gap.end.units - offset == end
        }
      }
    }
  }
}

// Whether `latest` is where the last stretch of `width` windows ends, of those that end by `at`.
spec fn is_latest_stretch(is_loud: [Bool], loud: Bool, width: Int, at: Int, latest: Size?) -> Bool {
  (if latest is some(end) {
    end <= at and is_stretch(is_loud, loud, end - width, end)
  } else {
    true
  }) and every end in (latest else 0) + 1..=at { not is_stretch(is_loud, loud, end - width, end) }
}
