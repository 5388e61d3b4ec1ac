# Notes

## Open questions
- **What is a trap that fits no label?** The spec has no label for a hot, silent trap, which may be
  a good one between discharges. It's unreadable, with a reason. So is a trap whose sound and
  temperatures contradict each other.
- **Can a good trap meet the spec's test for blow-through?** Yes, in three ways. The spec says "only
  when", so the plain cases are unreadable instead, but others are still called blowing through:
  - One discharge fills the recording. That's only caught if it's shorter than `min_length`.
  - The line's pressure is so low that plain condensate is within the margin. That's caught up to
    105.0 °C downstream.
  - The sheet's pressure is too low. That's only caught if a side is above saturation by more than the
    margin.

  The price is that real blow-through on a well superheated line, or a vacuum line, is unreadable too.
- **Should low frequencies be filtered out?** They aren't, so mains hum or pipe rumble over the quiet
  level hides every gap, and a cycling trap is called leaking or blowing through. The right filter
  depends on whether the probe records ultrasound as it is, or shifts it down to be heard.
- **Should readings with the same time be averaged?** They aren't. Earlier windows take the first and
  later ones the last, so of three readings at 0 seconds, only the last counts.
- **Should other ditto marks be refused?** Two kinds are still valid quoted cells. Two marks on one row,
  as in `T1,",",7,3`, move its later cells left, so the trap can get the wrong pressure. Marks that end
  one row and begin the next make the first trap unreadable, and take the second off the sheet. Refusing
  them would mean refusing a cell that's only separators, or only a line break.
- **Can a file be rewritten while it's surveyed?** A change that keeps its size and modification time
  is missed, as within 2 s on a FAT card. The alternative is to read each file twice.
- **Should the sheet give each trap's type, back pressure and whether it's in service?** The spec
  gives only the line's pressure. So a good float trap that drains without a pause is called leaking,
  or blowing through if its return line is nearly as hot as the steam. A trap that's valved off is
  called plugged, and so is a good, silent one whose pressure is too high on the sheet, as in psi.
- **Is the quiet at either end of a recording a gap "within" it?** Not here. The probe may have been
  off the trap, and a trap that's blowing through would then pass as cycling.
- **Which files do the instruments write?** The spec doesn't say. The library reads mono WAV and CSV,
  in °C and bar gauge.
- **Are the default settings right?** They're guesses, and have met no real recording. The level that
  counts as quiet depends on the probe's gain. A trap that shuts for 0.4 s in every 4 is continuous.

## Rules that must always hold
1. A trap is called blowing through only when its sound is continuous and its downstream side is
   within the margin of saturation.
2. Continuous sound with a cool downstream side is called leaking at most: leaking or unreadable.
3. A trap is called plugged only when its upstream side is below saturation by more than the margin.
4. A trap is called cycling only when its recording has at least two quiet gaps.
5. The saturation temperature never falls as pressure rises.
6. Every label comes with the evidence that it was decided on. A trap with a missing or damaged file,
   or no usable pressure, is unreadable.
7. No trap is left out or listed twice, and one trap's bad file doesn't spoil the others.
8. No trap is called leaking, blowing through or plugged on readings that spread more than `max_spread`.
9. A trap whose probe went dead for as long as a pause, in whole windows, is unreadable.
10. The kind of line ending never changes a report.

## Other rules
- Reports follow the sheet's order. Recordings that aren't on the sheet come after, as unreadable. A
  CSV file with no recording and no row on the sheet isn't a trap.
- A trap's name has to match its files' exactly, but an extension may be in any case. With both T1.wav
  and T1.WAV, the trap is unreadable. Subfolders aren't searched, names that begin with `._` are
  ignored, and a link that leads out of the folder is refused.
- If several of a trap's inputs are bad, its reason is the first of pressure, recording and log. It
  keeps the evidence that could be read, but has no temperatures or mean level unless both files were.
- A trap that's on the sheet with two different pressures, or with one that's outside -1.007 to
  219.626 bar, is unreadable. A row with no trap's name fails the survey, unless it's wholly blank.
- Gauge pressure is above the standard atmosphere, whatever the plant's altitude.
- Pressures are rounded to 0.001 bar. Saturation and a report's temperatures are rounded to 0.1 °C
  before they're compared, so a label can be checked from its report.
- A name on the sheet that isn't UTF-8 only matches files that are named with the same bytes. In a
  report, those bytes are private-use characters.
- CSV columns may be in any order and any case, and others are ignored. Cells may be separated by
  commas, semicolons, tabs or bars, and with the last three a number may have a decimal comma. A row
  with more cells than the header has no usable numbers, unless the extra ones are blank and there's
  no digit past the last column that's read.
- A quote may be inside a cell, as in 3/4". A cell that begins with one, even after a space, has to be
  quoted strictly, or the whole file is refused.
- A CR, an LF or a CR LF is one line break. It's read as an LF inside quotes, and counts as a line.
- One bad line makes a whole log unreadable, as does a time that goes backward or a temperature
  outside -90 to 700 °C.
- Each window takes the nearest of the readings that were logged during the recording. If there are
  none, the trap is unreadable.
- Only a trap that would be leaking, blowing through or plugged is unreadable as not steady. One
  that's unreadable anyway keeps its other reason.
- A dead probe counts as a damaged recording, so its trap has no duty pattern, temperatures or mean
  level. If the recording has another fault too, that one is the reason.
- A recording that's shorter or longer than its header says is unreadable. Chunks of tags may follow
  its samples, and then other bytes that would last less than a window.
- A recording is unreadable if its header's rate in bytes doesn't match its rate in samples.
- A last part of a window is ignored, and so is a reading from during it. A steady offset isn't sound,
  but nothing else is filtered out.
- A trap is unreadable if its recording or its log changes while it's read, as judged by the file's size
  and modification time.
