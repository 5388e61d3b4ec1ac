# Reviews

## 2027-01-07, of 8266e7e
**No bug was found.** Some gaps can send a fitter to a good trap, and are listed below for the owner.

### What was tried
All of it went through a release build, from a Rust caller. Every recording was made up.
- 20,000 traps under 200 sets of settings, with lengths and temperatures at the rules' edges. Their labels,
  gaps, temperatures, losses and repair lists matched a separate model of README.md's rules.
- 4,000 sheets with mixed separators, quotes, inch marks, line endings and byte-order marks. All read back.
- Odd numbers and names, the largest settings, links, a piped sheet, and files that were cut or doubled.
  A recording inside another's tag, and one that was rewritten, replaced or removed during a survey.
- 200 surveys interleaved on one thread, one moved between threads, and 3,000 dropped partway. The
  reports were the same, and no files or memory leaked.
- A 4.3 GB recording took 2.5 s and 15 MB. 10,000 traps took 3 s, with or without leads. A sheet of
  200,000 rows took 1 s, and a log of a million rows 0.7 s.

### For the owner to decide
Each of these was seen, and follows README.md or NOTES.md. Unless it says otherwise, the margin is 10 °C,
the line is at 7 bar, and the sound is continuous for 20 s. Temperatures are upstream / downstream.

These go further than README.md's limits said:
1. **A padded row can still be a split number,** if the split fills a blank required cell. Under
   `trap,orifice_mm,pressure_barg`, the row `T1,3,5,` may be 3,5 mm and no pressure. It's read as 5 bar, and
   at 160 / 152 the trap is blowing through. With no pressure it would be unreadable (rules 6 and 12).
   NOTES.md allows this row, but the ticket says that such rows stay unreadable. Should it be refused?
   That would also refuse an honest `T1,3,7,`. The log row `10,168,5,` is read in the same way.
2. **A lead can leave a cut number as the only reading.** Under `seconds,downstream_c,upstream_c`, take the
   rows `0,100,168` and `20,100,16`, cut from 168, and a silent trap. With no lead it's unreadable as not
   steady. With a lead-in of 1 this hot trap is plugged, and so ranks first. Should a last row with no line
   ending be trusted?
3. **Two short dropouts can pass a blowing trap as good.** With sound at -32 dBFS and 168 / 165, two
   dropouts of 0.59 s that begin partway through a window make it cycling, with gaps of 0.6 s.

These follow from the rules, but aren't given as limits:

4. **A misspelled detail's column is ignored without a word.** With `no` under `In Service`, a silent trap
   at 20 / 20 is plugged.
5. **One reading is believed, however little of the recording the log covers.** A silent trap whose log
   stops after `0,22,22`, before the thermometers warm up, is plugged. So is one whose log goes on in
   milliseconds, at 168 / 165, or reads 0 / 0 throughout.
6. **A cold line can be leaking.** At 20 / 20 with a 5 mm orifice, the trap is listed as losing 12.4 kg/h.
7. **A second header is a trap's row.** Two sheets joined end to end give an unreadable trap named `trap`.
   If the second swaps `pressure_barg` and `orifice_mm`, its 7 bar trap with 3 mm is read as 3 bar, and at
   152 / 140 is blowing through, and not leaking.
8. **Short discharges are knocks.** A trap at 155 / 100 that discharges for 0.3 s every 4 s is plugged.
9. **Floats aren't checked against full scale.** A cycling trap at 168 / 165, whose samples were saved on a
   scale of 32,768, is blowing through, at a mean level of +76 dBFS.

These are already given as limits, or as the open question:

10. **Hum.** With 50 Hz at -37 dBFS, a cycling trap at 168 / 165 is blowing through.
11. **Ditto marks.** Under `trap,area,line,pressure_barg,orifice_mm`, the row `T1,",",7,3` is read as 3 bar,
    so a leak at 152 / 140 is blowing through. Marks that end one row and begin the next leave the second
    trap with no report at all, if it has no recording.
12. **A wrong pressure.** A sheet that's cut from `T1,10` to `T1,1` makes a leak at 125 / 118 blow-through.
13. **A long discharge.** One of 16 s that fills the recording is blowing through at 168 / 165. So is a
    cycling trap whose two pauses both fall in the lead-in.
14. **A fault during a lead.** A dead probe, or a reading of -127, keeps a blowing trap off the list.
15. **Faults that are missed.** A float trap's leak at 168 / 120 is unreadable. So is blow-through at
    200 / 190, or at 107 / 105 on a line of 0.3 bar.
