# Reviews

## 2027-01-07, of 8266e7e
**No bug was found.** Some gaps can send a fitter to a good trap, and are listed below for the owner.

### What was tried
All of it went through a release build, from a Rust caller. Every recording was made up.
- 20,000 traps under 200 sets of settings, with lengths and temperatures at the rules' edges. Their labels,
  gaps, temperatures, losses and repair lists matched a separate model of README.md's rules.
- 4,000 sheets with mixed separators, quotes, inch marks, line endings and byte-order marks. All read back.
- Odd numbers and names, the largest settings, links, a piped sheet, and files that were cut or doubled.
  A recording inside another's tag, and one that was rewritten, replaced or removed during a survey.
- 200 surveys interleaved on one thread, one moved between threads, and 3,000 dropped partway. The
  reports were the same, and no files or memory leaked.
- A 4.3 GB recording took 2.5 s and 15 MB. 10,000 traps took 3 s, with or without leads. A sheet of
  200,000 rows took 1 s, and a log of a million rows 0.7 s.

### For the owner to decide
Each of these was seen, and follows README.md or NOTES.md. Unless it says otherwise, the margin is 10 °C,
the line is at 7 bar, and the sound is continuous for 20 s. Temperatures are upstream / downstream.

These go further than README.md's limits said:
1. **A padded row can still be a split number,** if the split fills a blank required cell. Under
   `trap,orifice_mm,pressure_barg`, the row `T1,3,5,` may be 3,5 mm and no pressure. It's read as 5 bar, and
   at 160 / 152 the trap is blowing through. With no pressure it would be unreadable (rules 6 and 12).
   NOTES.md allows this row, but the ticket says that such rows stay unreadable. Should it be refused?
   That would also refuse an honest `T1,3,7,`. The log row `10,168,5,` is read in the same way.
2. **A lead can leave a cut number as the only reading.** Under `seconds,downstream_c,upstream_c`, take the
   rows `0,100,168` and `20,100,16`, cut from 168, and a silent trap. With no lead it's unreadable as not
   steady. With a lead-in of 1 this hot trap is plugged, and so ranks first. Should a last row with no line
   ending be trusted?
3. **Two short dropouts can pass a blowing trap as good.** With sound at -32 dBFS and 168 / 165, two
   dropouts of 0.59 s that begin partway through a window make it cycling, with gaps of 0.6 s.

These follow from the rules, but aren't given as limits:

4. **A misspelled detail's column is ignored without a word.** With `no` under `In Service`, a silent trap
   at 20 / 20 is plugged.
5. **One reading is believed, however little of the recording the log covers.** A silent trap whose log
   stops after `0,22,22`, before the thermometers warm up, is plugged. So is one whose log goes on in
   milliseconds, at 168 / 165, or reads 0 / 0 throughout.
6. **A cold line can be leaking.** At 20 / 20 with a 5 mm orifice, the trap is listed as losing 12.4 kg/h.
7. **A second header is a trap's row.** Two sheets joined end to end give an unreadable trap named `trap`.
   If the second swaps `pressure_barg` and `orifice_mm`, its 7 bar trap with 3 mm is read as 3 bar, and at
   152 / 140 is blowing through, and not leaking.
8. **Short discharges are knocks.** A trap at 155 / 100 that discharges for 0.3 s every 4 s is plugged.
9. **Floats aren't checked against full scale.** A cycling trap at 168 / 165, whose samples were saved on a
   scale of 32,768, is blowing through, at a mean level of +76 dBFS.

These are already given as limits, or as the open question:

10. **Hum.** With 50 Hz at -37 dBFS, a cycling trap at 168 / 165 is blowing through.
11. **Ditto marks.** Under `trap,area,line,pressure_barg,orifice_mm`, the row `T1,",",7,3` is read as 3 bar,
    so a leak at 152 / 140 is blowing through. Marks that end one row and begin the next leave the second
    trap with no report at all, if it has no recording.
12. **A wrong pressure.** A sheet that's cut from `T1,10` to `T1,1` makes a leak at 125 / 118 blow-through.
13. **A long discharge.** One of 16 s that fills the recording is blowing through at 168 / 165. So is a
    cycling trap whose two pauses both fall in the lead-in.
14. **A fault during a lead.** A dead probe, or a reading of -127, keeps a blowing trap off the list.
15. **Faults that are missed.** A float trap's leak at 168 / 120 is unreadable. So is blow-through at
    200 / 190, or at 107 / 105 on a line of 0.3 bar.

## 2027-01-07, a second review, of 8ee758a
**One bug was found.** It needs files to be replaced while a survey runs. More gaps follow it.

Unless it says otherwise, the margin is 10 °C, the line is at 7 bar, and the sound is continuous for 20 s.
Temperatures are upstream / downstream.

### The bug: a trap that's replaced while it's read is judged on a mix of two takes
- **Input.** T1.wav is 60 s of continuous sound at 192 kHz, and T1.csv has 168 / 110 at each second. Alone,
  that's leaking. A second take, after the repair, has 30 s of sound that's 3 s on and 3 s off, and 168 / 165.
  Alone, that's cycling. Run the Rust tool on the first take. While it has T1.wav open, rename the new T1.wav
  over it, and then the new T1.csv, as `mv` or a sync tool does. To time that, watch the tool's open files.
- **The right answer** is unreadable. NOTES.md says that a trap is unreadable "if its recording or its log
  changes while it's read, as judged by the file's size and modification time", and T1.wav now differs in
  both. README.md only excuses a file that keeps both. Even either take's own label would do no harm.
- **What it did,** in 20 runs of 20: `T1: blowing through`, loud for 60.0 of 60.0 s, at 168.0 / 165.0, and on the
  repair list with no warning. That's the old sound with the new temperatures, a pair that was never in
  the folder together. When the same two files were overwritten in place, the trap was unreadable.

These gave a false blow-through too, so try them on a fix:
- Only T1.csv is rewritten in place, to the second take's, while T1.wav is being read.
- The whole folder is swapped by renaming, or the caller changes its working folder under a relative path.
- The session's path is a link, and is pointed at another session while the first trap is read. Later traps
  get the new files with the old sheet. T2 was leaking in both sessions (118 / 100 at 1 bar, and 125 / 118 at
  10 bar), and came back blowing through, at 125 / 118 and 1 bar.

### What else was tried
All of it went through a release build, from the Rust tool or a Rust caller. Every recording was made up.
- 19 ways to write the folder's path, with links that lead in and out. 720 traps' names, with every byte that
  a name can hold apart from a CR.
- Recorders' WAV layouts: broadcast and other tags, 24 bits in 32, RF64, streamed sizes and missing padding.
  Lost sectors, and extreme floats. 6,800 stale headers over noise, which were all refused.
- UTF-16, titles, footers, no-break spaces and other invisible characters in a sheet. Tiny and very long numbers.
- 20,000 short-lived threads, small stacks, memory limits, too few file handles, a survey inside another, a
  caller's panic, and a survey that was left unpolled for 130 s. No label changed, and nothing leaked.
- `saturation_at` at all 220,634 pressures, and `repair_list` on edited and extreme reports. A million tied
  reports took 0.6 s. Two million quotes, columns, repeated rows, equal times or WAV chunks took 2.2 s at most.

### For the owner to decide
Each of these was seen, and follows README.md or NOTES.md. The numbers go on from the first review's.

16. **A good trap that shuts for just the shortest pause can be blowing through.** At 168 / 165, five pauses of
    0.5 s make it cycling if they begin on a window's edge, and blowing through if they begin partway through
    one. So do five of 0.59 s. README.md only gives this limit for dropouts.
17. **A dead probe with one bit of noise isn't dead.** If its 16-bit samples are -1, 0 and 1, a trap at
    150 / 100 is plugged, at -94 dBFS. Two such dropouts of 1 s make a blowing trap at 168 / 165 cycling.
    Should there be a level under which the probe gave no signal?
18. **A comma in a note can hide a `no`, even in a padded row.** Under
    `trap,pressure_barg,area,line,in_service,notes`, the row `T1,7,Hall, east,,no,` is accepted, and its `no` is
    read as a note. So a silent, valved-off trap at 20 / 20 is plugged. A `float` is lost in the same way.
19. **A short row's numbers are believed, wherever they land.** Under `trap,line_no,pressure_barg,orifice_mm`, the
    row `T1,7,3`, which lacks its line, is read as 3 bar, so a leak at 152 / 140 is blowing through. A log
    can slip too: under `seconds,upstream_c,downstream_c,note`, the row `0,168,5,165`, for 168,5 and 165, makes
    a blowing trap leaking.
20. **With no return pressure, a return line is taken to be open.** At 4 bar and 150 / 143, a trap that drains
    into a 3 bar return is blowing through if `return_barg` is blank, and unreadable if it's given.
21. **Damage to PCM samples can't be seen.** A cycling trap at 168 / 165 whose pauses were overwritten with
    random bytes is blowing through. README.md says that a damaged sample makes a trap unreadable, but
    that's only so of a float that isn't finite.
22. **A mean can differ from the log's.** With 160.45 downstream throughout, a trap is blowing through at 160.5 if
    it's recorded for 20 s, and leaking at 160.4 for 25 s. A logger at 20 Hz that alternates between 150 and
    165 gives a mean of 165.0, and blow-through, since no window takes the other readings.
