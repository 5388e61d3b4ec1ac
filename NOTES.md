# Notes

## Rules that must always hold
The code's comments cite these by number.

1. A trap is called blowing through only when its sound is continuous and its downstream side is
   within the margin of saturation.
2. Continuous sound with a cool downstream side is called leaking at most: leaking or unreadable.
3. A trap is called plugged only when its upstream side is below saturation by more than the margin.
4. A trap is called cycling only when its recording has at least two quiet gaps.
5. The saturation temperature never falls as pressure rises.
6. Every label comes with the evidence that it was decided on. A trap with a missing or damaged file,
   or no usable pressure, is unreadable.
7. No trap is left out or listed twice, and one trap's bad file doesn't spoil the others.
8. No trap is called leaking, blowing through or plugged on readings that spread more than `max_spread`.
9. A trap whose probe went dead for as long as a pause, in whole windows, anywhere in its recording, is
   unreadable. As with any damaged recording, it has no duty pattern, temperatures or mean level.
10. The kind of line ending never changes a report. A CR, an LF or a CR LF is one line break, and inside
    quotes it's read as an LF and counts as a line.
11. The repair list has each leaking, blowing through or plugged trap exactly once, in the order that
    README.md gives, and no other.
12. A trap is only leaking, blowing through or plugged if it would have that label without the columns
    `trap_type`, `in_service`, `return_barg` and `orifice_mm`, which are its details.
13. A trap whose rows all say that it's out of service is unreadable for that reason, and is never on
    the repair list.
14. Every gap and every temperature in a report comes from the judged part. That begins the lead-in
    after the recording's start, and ends the lead-out before the end of its last whole window.
15. No label rests on a recording or a log that's seen to have changed since the survey's start. A file
    that's removed has changed, and one that's added under a new name isn't seen.
16. A column's case, spaces, hyphens and underscores never change a report. Any white space counts as a
    space, including a no-break space or a line break. Only the keyboard's hyphen (-) counts as a hyphen.
17. No trap is said to lose steam if its upstream side is both under 100 °C and below saturation by more
    than the margin.

In rules 1 to 3, 8 and 17, the sound and the readings are those of the judged part.

## Other rules

### Reports
- Reports follow the sheet's order. Recordings that aren't on the sheet come after, as unreadable, sorted
  by the bytes of their files' names.
- An unreadable trap keeps the evidence that could be read, but has no temperatures or mean level unless
  both of its files were.
- If several things are wrong with a trap, its reason is the first of these:
  - It's out of service.
  - It has no usable pressure.
  - A detail is bad or differs between its rows, where a blank differs from any value. The reason names the
    first such line, and on it the first of `trap_type`, `in_service`, `return_barg` and `orifice_mm`.
  - It can't drain.
  - Its recording changed, has another fault, or shows a dead probe, in that order.
  - Nothing is left to judge.
  - Its log changed, or has another fault, in that order.
  - Its sound and temperatures fit no label, however steady they are. That includes a judged part that's
    under `min_length`, and a trap that's no hotter than its return line's condensate.
  - It would be leaking, blowing through or plugged, but isn't steady.
  - It would be leaking, but is a float trap.
- A thermostatic trap whose upstream side is below the margin, but within the subcooling, is neither
  cool nor near there. With continuous sound and a downstream side that isn't cool, its reason is that
  the sides may be reversed. With any other sound, it's judged as a hot trap.
- The repair list goes by the labels in the reports that it's given, and doesn't judge them again.

### Names
- A trap's name has to match its files' exactly, but an extension may be in any case. With both T1.wav
  and T1.WAV, the trap is unreadable. Subfolders aren't searched, names that begin with `._` are
  ignored, and a link that leads out of the folder is refused.
- A name on the sheet that isn't UTF-8 only matches files that are named with the same bytes. In a
  report, those bytes are private-use characters.
- A row of the sheet with no trap's name fails the survey, unless it's wholly blank.

### The sheet and the logs
- Columns may be in any order. Cells may be separated by commas, semicolons, tabs or bars, and with
  the last three a number may have a decimal comma.
- A row with more cells than the header has no usable numbers, unless the extra ones are blank and there's
  no digit past the last column that the file must have. Its words are still read where they stand, so a
  `no` under `in_service` counts.
- A quote may be inside a cell, as in 3/4". A cell that begins with one, even after a space, has to be
  quoted strictly, or the whole file is refused.
- A log's line is bad if it lacks a time or a temperature, if its time goes backward, or if a temperature
  is outside -90 to 700 °C.
- Each window takes the nearest of the readings that were logged during the judged part. Readings with
  the same time aren't averaged: earlier windows take the first, and later ones the last.

### Recordings
- A recording is unreadable if it's shorter or longer than its header says, or if the header's rate in
  bytes doesn't match its rate in samples. Chunks of tags may follow its samples, and then other bytes
  that would last less than a window.
- A last part of a window is ignored, and so is a reading from during it. A steady offset isn't sound,
  but nothing else is filtered out.

### Numbers
- Gauge pressure is above the standard atmosphere, whatever the plant's altitude.
- Saturation and a report's temperatures are rounded to 0.1 °C before they're compared, so a label can be
  checked from its report. A mean that's halfway between two tenths may round either way, and so be
  0.1 °C outside its side's lowest and highest.
- A pressure, an orifice or a loss that's exactly halfway rounds to the even digit. So an orifice of
  0.05 mm is 0.0, and is bad.
