// Takes the lead-in and the lead-out off a recording.

import ./settings { Settings }

// The windows of a recording that are judged. Times still count from the recording's start, and
// `start` is how many windows after that the first of `powers` is.
pub data JudgedPart { start: Size, powers: [F64] }

pub fn JudgedPart.end(self) -> Int { @start + @powers.size }

// Returns none if nothing is left to judge.
pub fn trim(powers: [F64], settings: Settings) -> JudgedPart? {
  start = settings.lead_in.units
  end = powers.size - settings.lead_out.units
  if start >= end { return none }
  JudgedPart { start, powers: powers[start..end] }
}
