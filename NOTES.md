# Notes

## Open questions
- **What is a trap that fits no label?** The spec has no label for a hot, silent trap, which may be
  a good one between discharges. It's unreadable, with a reason. So is a trap whose sound and
  temperatures contradict each other.
- **Can a good trap meet the spec's test for blow-through?** Yes, in three ways, and since the spec
  says "only when", each is unreadable instead:
  - The recording is so short that one discharge fills it.
  - The line's pressure is so low that plain condensate, at 100 °C, is within the margin.
  - The sheet's pressure is too low, which shows as an upstream side far above saturation.

  The price is that blow-through is never called on a superheated line, or a vacuum line. A float
  trap that drains without a pause can still be called leaking, or blowing through if its return
  line is under pressure. Telling those apart needs the trap's type and its back pressure.
- **Is the quiet at either end of a recording a gap "within" it?** Not here. The probe may have been
  off the trap, and a trap that's blowing through would then pass as cycling.
- **Which files do the instruments write?** The spec doesn't say. The library reads mono WAV and CSV,
  in °C and bar gauge.
- **Are the default settings right?** They're guesses, and have met no real recording. The level that
  counts as quiet depends on the probe's gain.

## Rules that must always hold
1. A trap is called blowing through only when its sound is continuous and its downstream side is
   within the margin of saturation.
2. Continuous sound with a cool downstream side is called leaking at most: leaking or unreadable.
3. A trap is called plugged only when its upstream side is below saturation by more than the margin.
4. A trap is called cycling only when its recording has at least two quiet gaps.
5. The saturation temperature never falls as pressure rises.
6. Every label comes with the evidence that it was decided on. A trap with a missing or damaged file,
   or no usable pressure, is unreadable.
7. No trap is left out or listed twice, and one trap's bad file doesn't spoil the others.
