# Notes

## Open questions
- **Should other ditto marks be refused?** Two kinds are still valid quoted cells. Two marks on one row,
  as in `T1,",",7,3`, move its later cells left, so the trap can get the wrong pressure. Marks that end
  one row and begin the next make the first trap unreadable, and take the second off the sheet. Refusing
  them would mean refusing a cell that's only separators, or only a line break.
- **Should the sheet give each trap's type, back pressure and whether it's in service?** The spec
  gives only the line's pressure. So a good float trap that drains without a pause is called leaking,
  or blowing through if its return line is nearly as hot as the steam. A trap that's valved off is
  called plugged, and so is a good, silent one whose pressure is too high on the sheet, as in psi.
- **Should a dropout be timed by its samples?** It's timed by whole flat windows, so one of 0.5 s that
  begins partway through a window counts as 0.4 s, and is quiet. Only one that's a window longer than
  the shortest pause is sure to be caught.
- **Should a line break in a quoted name keep its kind?** Other quoted cells are to be read as before,
  but the kind of line ending may never change a report. The second wins, so it's always a line feed.

## Rules that must always hold
1. A trap is called blowing through only when its sound is continuous and its downstream side is
   within the margin of saturation.
2. Continuous sound with a cool downstream side is called leaking at most: leaking or unreadable.
3. A trap is called plugged only when its upstream side is below saturation by more than the margin.
4. A trap is called cycling only when its recording has at least two quiet gaps.
5. The saturation temperature never falls as pressure rises.
6. Every label comes with the evidence that it was decided on. A trap with a missing or damaged file,
   or no usable pressure, is unreadable.
7. No trap is left out or listed twice, and one trap's bad file doesn't spoil the others.
8. No trap is called leaking, blowing through or plugged on readings that spread more than `max_spread`.
9. A trap whose probe went dead for as long as a pause, in whole windows, is unreadable.
10. The kind of line ending never changes a report.

## Other rules
- Reports follow the sheet's order. Recordings that aren't on the sheet come after, as unreadable. A
  CSV file with no recording and no row on the sheet isn't a trap.
- A trap's name has to match its files' exactly, but an extension may be in any case. With both T1.wav
  and T1.WAV, the trap is unreadable. Subfolders aren't searched, names that begin with `._` are
  ignored, and a link that leads out of the folder is refused.
- If several of a trap's inputs are bad, its reason is the first of pressure, recording and log. It
  keeps the evidence that could be read, but has no temperatures or mean level unless both files were.
- A trap that's on the sheet with two different pressures, or with one that's outside -1.007 to
  219.626 bar, is unreadable. A row with no trap's name fails the survey, unless it's wholly blank.
- The quiet at either end of a recording isn't a gap, since the probe may have been off the trap.
- Gauge pressure is above the standard atmosphere, whatever the plant's altitude.
- Pressures are rounded to 0.001 bar. Saturation and a report's temperatures are rounded to 0.1 °C
  before they're compared, so a label can be checked from its report. A mean that's halfway between two
  tenths may round either way, and so be 0.1 °C outside its side's lowest and highest.
- A name on the sheet that isn't UTF-8 only matches files that are named with the same bytes. In a
  report, those bytes are private-use characters.
- CSV columns may be in any order and any case, and others are ignored. Cells may be separated by
  commas, semicolons, tabs or bars, and with the last three a number may have a decimal comma. A row
  with more cells than the header has no usable numbers, unless the extra ones are blank and there's
  no digit past the last column that's read.
- A quote may be inside a cell, as in 3/4". A cell that begins with one, even after a space, has to be
  quoted strictly, or the whole file is refused.
- A CR, an LF or a CR LF is one line break. It's read as an LF inside quotes, and counts as a line.
- One bad line makes a whole log unreadable, as does a time that goes backward or a temperature
  outside -90 to 700 °C.
- Each window takes the nearest of the readings that were logged during the recording. If there are
  none, the trap is unreadable. Readings with the same time aren't averaged: earlier windows take the
  first, and later ones the last.
- A trap that fits no label is unreadable, with a reason. That includes a hot, silent one, and one
  whose sound and temperatures contradict each other.
- Only a trap that would be leaking, blowing through or plugged is unreadable as not steady. One
  that's unreadable anyway keeps its other reason.
- A dead probe counts as a damaged recording, so its trap has no duty pattern, temperatures or mean
  level. If the recording has another fault too, that one is the reason.
- A recording that's shorter or longer than its header says is unreadable. Chunks of tags may follow
  its samples, and then other bytes that would last less than a window.
- A recording is unreadable if its header's rate in bytes doesn't match its rate in samples.
- A last part of a window is ignored, and so is a reading from during it. A steady offset isn't sound,
  but nothing else is filtered out.
- A trap is unreadable if its recording or its log changes while it's read, as judged by the file's size
  and modification time.
