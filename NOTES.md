# Notes

## Open questions
- **What is a trap that fits no label?** The spec has no label for a hot, silent trap, which may be
  a good one between discharges. It's unreadable, with a reason. So is a trap whose sound and
  temperatures contradict each other.
- **Can a good trap meet the spec's test for blow-through?** Yes, in three ways, and since the spec
  says "only when", each is unreadable instead:
  - The recording is so short that one discharge fills it.
  - The line's pressure is so low that plain condensate, at 100 °C, is within the margin.
  - The sheet's pressure is too low, which shows as an upstream side far above saturation.

  The price is that real blow-through on a well superheated line, or a vacuum line, is unreadable too.
- **Should the sheet give each trap's type, back pressure and whether it's in service?** The spec
  gives only the line's pressure. So a good float trap that drains without a pause is called leaking,
  or blowing through if its return line is nearly as hot as the steam. A trap that's valved off is
  called plugged.
- **Is the quiet at either end of a recording a gap "within" it?** Not here. The probe may have been
  off the trap, and a trap that's blowing through would then pass as cycling.
- **Which files do the instruments write?** The spec doesn't say. The library reads mono WAV and CSV,
  in °C and bar gauge.
- **Are the default settings right?** They're guesses, and have met no real recording. The level that
  counts as quiet depends on the probe's gain.

## Rules that must always hold
1. A trap is called blowing through only when its sound is continuous and its downstream side is
   within the margin of saturation.
2. Continuous sound with a cool downstream side is called leaking at most: leaking or unreadable.
3. A trap is called plugged only when its upstream side is below saturation by more than the margin.
4. A trap is called cycling only when its recording has at least two quiet gaps.
5. The saturation temperature never falls as pressure rises.
6. Every label comes with the evidence that it was decided on. A trap with a missing or damaged file,
   or no usable pressure, is unreadable.
7. No trap is left out or listed twice, and one trap's bad file doesn't spoil the others.

## Other rules
- Reports follow the sheet's order. Recordings that aren't on the sheet come after, as unreadable. A
  CSV file with no recording and no row on the sheet isn't a trap.
- A trap's name has to match its files' exactly, but an extension may be in any case. With both T1.wav
  and T1.WAV, the trap is unreadable. Subfolders aren't searched, names that begin with `._` are
  ignored, and a link that leads out of the folder is refused.
- If several of a trap's inputs are bad, its reason is the first of pressure, recording and log. It
  keeps the evidence that could be read, but has no temperatures or mean level unless both files were.
- A trap that's on the sheet with two different pressures, or with one that's outside -1.007 to
  219.626 bar, is unreadable. A row with no trap's name fails the survey, unless it's wholly blank.
- Gauge pressure is above the standard atmosphere, whatever the plant's altitude.
- Pressures are rounded to 0.001 bar. Saturation and the mean temperatures are rounded to 0.1 °C before
  they're compared, so a label can be checked from its report.
- A name on the sheet that isn't UTF-8 only matches files that are named with the same bytes. In a
  report, those bytes are private-use characters.
- CSV columns may be in any order and any case, and others are ignored. Cells may be separated by
  commas, semicolons, tabs or bars, and with the last three a number may have a decimal comma. A row
  with more cells than the header has no usable numbers, unless the extra ones are blank and there's
  no digit past the last column that's read.
- One bad line makes a whole log unreadable, as does a time that goes backward or a temperature
  outside -90 to 700 °C.
- Each window takes the nearest of the readings that were logged during the recording. If there are
  none, the trap is unreadable.
- A recording that's shorter or longer than its header says is unreadable. Chunks of tags may follow
  its samples, and then other bytes that would last less than a window.
- A recording whose header disagrees with itself, as over its rate in samples and in bytes, is
  unreadable.
- A last part of a window is ignored. A steady offset isn't sound, but nothing else is filtered out.
- A trap is unreadable if its recording or its log changes while it's read, as judged by the file's size
  and modification time.
