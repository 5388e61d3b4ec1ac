# traps
This library tells a plant's maintenance crew which of its steam traps to repair. A steam trap is a valve
that should let condensate out of a line, and hold the steam in.

A crew surveys hundreds of traps each season. At each one, it records the sound with an ultrasonic probe,
and logs the pipe's temperature on both sides. The crew's survey tool, which is a Rust program, then gives
this library those files and a sheet of line pressures. It gets back a label for each trap:

- A **cycling** trap opens and shuts, as a good one does.
- A **leaking** trap passes something all the time, but is cool downstream.
- A trap that's **blowing through** passes steam all the time, and is about as hot as steam downstream.
- A **plugged** trap is silent, and is cool on both sides.
- An **unreadable** trap couldn't be judged, and its report says why.

Each label comes with its evidence, and the faulty traps are ranked in a repair list. The library is
written in Stet. The rules from a trap's evidence to its label are [proved](#whats-proved), but reading the
files is [only tested](#whats-only-tested). Read the [limits](#limits) before you send a fitter out.

## Run a survey
You need `stet` and `cargo`. From this folder, build the library as a Rust crate, and have the small tool in
hosts/rust make up a session of five traps:

    stet release traps.stet --lib rust -o dist/rust
    cd hosts/rust
    cargo run -q -- --sample target/demo

The sample's folder has to be new, so that no real session is written over. To make the sample again,
remove target/demo first.

That folder now has a recording and a log for each trap, such as ST-101.wav and ST-101.csv. It also has
the *sheet*, pressures.csv, which gives each trap's line pressure in bar gauge. The other four columns are
its *details*, and are optional:

    trap,pressure_barg,trap_type,in_service,return_barg,orifice_mm
    ST-101,7,disc,yes,0,3
    ST-102,7,bucket,,,
    ST-103,10,disc,yes,2,4
    ST-104,7,,,,3
    ST-105,3.5,,,,

A *log* has the temperatures on each side of its trap while the sound was recorded. ST-101.csv begins:

    seconds,upstream_c,downstream_c
    0,168.3,100.7
    1,167.7,101.3
    2,168.3,100.7

To survey the session, give the tool its folder, its sheet and a *margin* in °C. The margin is how far a pipe
may be from *saturation*, the temperature of steam at the line's pressure, and still count as near it.

    cargo run -q -- target/demo target/demo/pressures.csv 10

The tool prints a report for each trap, of which this is the first:

    ST-101: cycling
        loud for 8.0 of 20.0 s, mean -21 dBFS, gaps at 5.0-10.0, 13.0-18.0 s
        168.0 °C upstream (167.7 to 168.3), 101.0 °C downstream (100.7 to 101.3)
        saturation is 170.5 °C at 7.000 barg
        disc trap, in service, 3.0 mm orifice, return at 0.000 barg (saturation 100.0 °C)

It ends with the repair list, which has the most urgent trap first:

    Repair list
        ST-104: plugged, no estimate
        ST-103: blowing through, 43.5 kg/h
        ST-102: leaking, no estimate
    Estimated loss: 43.5 kg/h
    Leaking or blowing through with no estimate: 1
    Unreadable, apart from those out of service: 1

## Call it from Rust
This program surveys the sample that you just made, and prints the three traps to repair:

```rust
use stet_traps::{repair_list, stet, survey, Settings};

fn main() -> Result<(), Box<dyn std::error::Error>> {
    let settings = Settings::with_defaults("10".parse()?); // the margin, in °C
    let reports = stet::block_on(survey("target/demo", "target/demo/pressures.csv", &settings))?;
    for repair in repair_list(&reports)?.repairs {
        println!("{}: {}", repair.trap, repair.label);
    }
    Ok(())
}
```

It's in hosts/rust/examples, so you can run it without leaving hosts/rust:

    cargo run -q --example repair_list

In a tool of your own, add `stet_traps = { path = "PATH/dist/rust" }` to the dependencies, where PATH leads
to this project, and give `survey` your own folder and sheet.

`survey` is async, runs on any executor, and is canceled when it's dropped. It yields between windows
of sound, but each read blocks its thread. It only fails if a setting is out of range, or the folder or the
sheet can't be used. Any other problem makes one trap unreadable, with a reason. A survey of 500 recordings
of a minute at 192 kHz (11.5 GB, in the system's cache) has taken from 3 to 5 s, and under 20 MB of memory.

## The files
A session is a folder with two files for each trap, which are named after it. The sheet may be anywhere.

| File | What it holds |
|-|-|
| The sheet | This is a CSV file with the columns `trap` and `pressure_barg`, and any of the details below |
| TRAP.wav | This is the probe's sound, in mono. It's PCM of 8, 16, 24 or 32 bits, or floats of 32 |
| TRAP.csv | This is the log, with the columns `seconds`, `upstream_c` and `downstream_c`. `seconds` counts from the start of the recording, and one row in the judged part is enough |

The sheet's details help to tell a good trap from a faulty one, and to estimate a loss.

| Detail | What it holds |
|-|-|
| `trap_type` | disc, bucket, float or thermostatic, in any case |
| `in_service` | yes or no, in any case |
| `return_barg` | The return line's pressure. Like the line's, it's rounded to 0.001, and is then from -1.007 to 219.626 |
| `orifice_mm` | The orifice's diameter. It's rounded to 0.1, and is then from 0.1 to 50 |

A detail that's blank or absent isn't given. A bad cell, or a trap's rows that differ, makes that trap
unreadable, and the reason names the column and line. Reports give the details, and saturation at the
return pressure.

A column's name matches whatever its case, spaces, hyphens and underscores, so `In Service` is
`in_service`. Two columns that match the same name above are a repeated column. On the sheet that fails
the survey, and in a log it makes the trap unreadable. Messages spell the names as they are above.

A later row of the sheet is a second header if it has a cell that matches `trap` and one that matches
`pressure_barg`, even after a byte-order mark. That's what two sheets look like when they're joined end to
end. It fails the survey, even if it repeats the first, and the message names its line.

A CSV file's rows may end in a carriage return, a line feed or the two together, in any mix. A quoted
cell that holds both a line break and the file's separator is refused, since that's what ditto marks (")
on two rows look like. On the sheet that fails the survey, and in a log it makes the trap unreadable.
The message names the line on which the row begins.

A trap is unreadable as changed if its recording or its log is rewritten or replaced between the survey's
start and the time when both have been read. That includes swapping the folder, or pointing a link at
another. Traps whose files were left alone keep their reports.

## The labels
Sound is measured in windows of 0.1 s, and temperatures are their means across the recording's *judged
part*, which is all of its whole windows unless you set a lead-in or a lead-out (see below). A side
is *cool* if it's below saturation by more than the margin, and *near* if it's within the margin. It's
*cold* if it's both under 100 °C and below saturation by more than the margin.

With the means come each side's lowest and highest, of every reading logged during that part. Their
difference is that side's *spread*, and a trap is *steady* if neither spread is over `max_spread`.

A trap gets the label whose row it fits. The words for its sound are explained further down.

| Label | Sound | Upstream | Downstream | Spread |
|-|-|-|-|-|
| cycling | Two gaps or more | Not cool | Any | Any |
| leaking | Continuous | Not cold | Cool | Steady |
| blowing through | Continuous | Near | Near, and over 105 °C | Steady |
| plugged | Silent | Cool | Cool | Steady |
| unreadable | Anything else, or no signal | | | |

The details change that table in these ways:
- A trap whose rows all say no under `in_service` is unreadable as out of service, whatever else is
  wrong.
- A trap whose return pressure isn't below its line's is unreadable, because it can't drain.
- Blowing through also needs the downstream side more than 5 °C above saturation at the return pressure.
- A float trap that would be leaking is unreadable, because a good one also drains without a pause.
- A thermostatic trap's upstream side is only cool if it's below saturation by more than the margin plus
  `subcooling`. Near and cold mean the same as for any trap.

A *burst* is a stretch of loud windows, and a *pause* is one of quiet windows. A *gap* is the time
between two bursts, with a pause in it, so the quiet at either end of the judged part isn't one.
*Continuous* sound is loud 90% of the time or more, and has no pause. A *silent* trap is quiet 90% of the
time or more, and has no burst. Together, these are the sound's *duty pattern*.

A window is *flat* if its samples are all equal, whatever their value. If flat windows in a row last as
long as the shortest pause, the probe gave no signal, and the trap is unreadable. Shorter flat stretches
are quiet. So a recorder's noise gate has to be off, and 8 bits may be too coarse for a quiet trap.

A recording whose mean level, over all of its whole windows, is above 0 dBFS is *over full scale*. It counts
as damaged, so its trap is unreadable, and has no duty pattern, temperatures or mean level. Single samples or
windows may be louder, as a knock is.

## The settings
Only the margin has to be given. `Settings::with_defaults` fills in the rest.

| Setting | Default | Meaning |
|-|-|-|
| `margin` | None | In °C. Allow for how low a surface thermometer reads |
| `quiet_below_dbfs` | -40 | A window under this level is quiet. Set it for your probe and its gain |
| `min_stretch` | 0.5 s | The shortest burst or pause |
| `min_length` | 15 s | The shortest judged part that can be continuous or silent |
| `max_spread` | 20 °C | The largest spread that's steady. It's zero or more |
| `subcooling` | 30 °C | How far a thermostatic trap lets condensate cool before it opens. It's zero or more |
| `lead_in` | 0 s | The time allowed for placing the probe. It's zero or more, to a tenth |
| `lead_out` | 0 s | The time allowed for lifting the probe. It's zero or more, to a tenth |

### Placing and lifting the probe
The judged part begins `lead_in` after the recording's start, and ends `lead_out` before the end of its
last whole window. **Recordings have to be longer to allow for them.** With a lead-in of 4 s and a lead-out
of 1 s, it takes 20 s to leave the 15 s of `min_length`. The small tool leaves both at 0.

- A report's duty pattern, length, loud time and mean level are those of the judged part. A burst or a
  pause only counts for as much of it as lies inside.
- Its temperatures are from the readings logged during that part, including at its two ends. If there are
  none, the trap is unreadable. So a log whose only row is at 0 s won't do with a lead-in.
- A log's times and a report's gaps count from the start of the recording, so that a gap can be found
  when it's played back.
- If nothing is left to judge, the trap is unreadable as too short, and has no duty pattern, temperatures
  or mean level.

## The repair list
`repair_list` turns a survey's reports into a list of its leaking, blowing through and plugged traps, each
with its name, label and any steam loss. Plugged traps come first, since they risk water hammer. Then come
those with an estimate, largest first as rounded, and then the rest, blowing through before leaking. Ties
keep the reports' order. The list also gives the sum of its rounded losses, the number of leaking or
blowing traps with no estimate, and the number of unreadable traps, not counting those out of service.

Blowing through loses 0.285 × d² × √(P² − R²) kg/h, and leaking a quarter as much, rounded to 0.1 last.
Here d is the orifice in mm, and P is the line's absolute pressure in bar. R is the return's absolute
pressure (atmospheric if it isn't given), or half of P if that's more. There's no estimate for a plugged
trap, without an orifice, or if R isn't below P.

## Limits
The library only knows what its files tell it. Each group below is something for a crew to check, and
begins with the limits that **can send a fitter to a good trap**.

### The trap and its line
These can send a fitter to a good trap:
- A thermostatic trap with continuous sound can be listed as leaking, though a good one may also drain
  without a pause.
- A dead line that's too warm to be cold, as at 100 °C or more, can still be called leaking if it carries
  sound from elsewhere.
- A good trap's discharge that fills a judged part of `min_length` or more is continuous sound, even if
  the trap shut during a lead.
- A pause is timed in whole windows, so a good trap that shuts for less than 0.6 s can be called leaking
  or blowing through. A discharge that's shorter than a burst is a knock, so its trap can be called plugged.

These can keep a faulty trap off the list, or rank it wrongly:
- A float trap's leak can't be told from its normal draining, so it's never listed as leaking.
- Real blow-through on a well superheated line, or at 105 °C or less, is unreadable.
- Losses are rough. They're for ranking repairs, and aren't measured: every leak counts as a quarter of
  blow-through, however large it is.

### What the sheet says
All of these can send a fitter to a good trap:
- A wrong pressure on the sheet is believed. So is `7,5` in a row that leaves off its last cell, which
  is read as 7 in a sheet of commas.
- The details are believed. Without its details, a good float, thermostatic or valved-off trap can be on
  the list. With no return pressure, the return line is taken to be open. A wrong type or return pressure
  can also keep a faulty trap off the list, as can a wrong `no`.
- A column whose name matches none of those above is ignored, with no warning. So a `no` under `Service` or
  `In service?` isn't seen, and a valved-off trap can be listed as plugged.

### How the sheet is typed
All of these can give a trap the wrong pressure or details, and so send a fitter to a good trap:
- A row that lacks a cell is believed, wherever its numbers land. An unquoted comma in a note can move a
  later `no` or `float` out of its column.
- A number that's split into a blank required cell is missed: under `trap,orifice_mm,pressure_barg`, the
  row `T1,3,5,` is read as 5 bar, even if it meant 3,5 mm. Otherwise a padded row that could be a split
  number is unreadable. Under `trap,pressure_barg,orifice_mm`, `T1,7,5,` may be 7 bar and 5 mm, or 7,5 bar
  and no orifice.
- Two slips with ditto marks are still valid quoted cells. Two marks on one row, as in `T1,",",7,3`, move
  its later cells left. Marks that end one row and begin the next make the first trap unreadable, and take
  the second off the sheet.
- A second header is missed if it has another separator, or if the sheet above it has no line ending and
  `trap` or `pressure_barg` is run into that sheet's last cell.

### The probe and the recorder
These can send a fitter to a good trap:
- Hum isn't filtered out. Mains hum or pipe rumble over the quiet level hides every gap, so a cycling
  trap can be called leaking or blowing through.
- A mistake of scale isn't caught if the mean level stays at 0 dBFS or under. Pauses that were made loud
  are then believed, so a cycling trap can be called leaking or blowing through.
- Damage to PCM samples can't be seen, and a dead probe with even one bit of noise counts as quiet.

These can keep a faulty trap off the list:
- A dropout is timed in whole windows, so one of 0.5 s that begins partway through a window counts as
  0.4 s, and is quiet. Only one that's a window longer than the shortest pause is sure to be caught. Two
  that are missed can pass for gaps, and make a faulty trap cycling.
- A lead doesn't excuse a fault in a file. A dead probe, a float that isn't finite or a bad line of the
  log makes the trap unreadable, even outside the judged part. So does a bang there that takes the whole
  recording over full scale.

### The logs and the folder
All of these can give a trap the wrong evidence, and so send a fitter to a good trap:
- A number that's cut short, as from 169 to 16, is believed if it's the judged part's only reading. One
  reading is enough, however little of the recording the log covers.
- A mean is of the readings that the windows take, so it can differ from that of a log that's faster.
- A file that's rewritten or replaced during a survey is missed if it keeps its size and modification time.
  Two takes that were already mixed in the folder when the survey began are believed.

## What's proved
A proof covers every input, where a test only tries some. Stet won't build a release if a proof fails.

The proofs start from each window's sound level, and from the rows of the sheet and the logs. Reading those
from the files is only tested, and so are the mean temperatures that the labels go by.

These hold of the reports that `survey` returns:
- **The spec's rules.** A trap is blowing through only if its sound is continuous and its downstream
  side is near saturation. Continuous sound with a cool downstream side is leaking at most. A trap is
  plugged only if its upstream side is cool, and cycling only if it has two gaps or more.
- **Labels.** A trap has one of the four labels exactly when the evidence in its report fits that row of
  the table, allowing for its details. Any other trap is unreadable, as is one that lacks a pressure, a
  duty pattern or temperatures, or has a bad or conflicting detail.
- **Traps.** There's one report for each trap that's on the sheet or has a recording in the folder, and
  no others. The sheet's traps come first.
- **Pressure and details.** A trap on the sheet has a pressure, or a detail, exactly when all of its rows
  give the same usable one. Its report has that value, and saturation at each of its pressures. If its
  rows all say no under `in_service`, it's unreadable as out of service. A reason that blames a detail
  names a cell of that trap's that's bad or differs.
- **Details never add a repair.** A trap that's leaking, blowing through or plugged would have the same
  label on the same evidence with no details. This doesn't cover a slip in a row that moves a detail into
  the pressure's column (see Limits).
- **Sound.** A report's length, loud time, gaps and pattern are exactly as described above, for the judged
  part of the trap's own recording. So no gap is made up or missed. Each gap is inside that part, and is
  timed from the recording's start.
- **A dead probe.** If flat windows in a row last as long as a pause, anywhere in the recording, the trap
  is unreadable, and has no duty pattern or temperatures. Any other recording that was read gives a duty
  pattern exactly when some of it is left to judge.
- **Full scale.** No recording is used if it's over full scale. That rule is checked on every recording, and
  the check's arithmetic is only tested.
- **Temperatures.** They come from the trap's own log, and only from readings during the judged part. A
  bad line outside that part still makes the trap unreadable. Each side's lowest and highest are those of
  all its readings during the part, rounded to 0.1 °C. No trap is leaking, blowing through or plugged if
  either side's lowest and highest differ by more than `max_spread`.
- **Files.** A recording or a log is only used if it's the trap's only one, and no change was seen while
  it was read. It has to have the size and modification time that it had before the sheet was read, both
  when it's opened and once both of the trap's files have been read. It's only refused if it's missing, is
  there twice, changed, or couldn't be looked up, opened, read or parsed.

These hold of the list that `repair_list` returns:
- It has each leaking, blowing through or plugged report exactly once, in the order above, and no other.
- Its sum and its two numbers are as described, and a trap has an estimate exactly when described. The
  estimate's value is only tested.
- If the reports are a survey's, no trap on it is out of service, and none that's cold upstream is said to
  lose steam.

These hold of the library as a whole:
- The saturation temperature never falls as pressure rises.
- With its settings in range, a survey only fails if its folder can't be listed, its sheet can't be read or
  parsed, or it's told to stop.
- No input makes a survey panic, apart from one check that's made at run time: that a temperature, once
  it's rounded, is still from -90 to 700 °C.

The proofs rely on Stet's own libraries for files and CSV, and on memory not running out.

## What's only tested
A mistake in one of these steps could give wrong evidence, and so a wrong label:
- Reading a WAV file: each window's level, which windows are flat, and whether the file is damaged.
- Turning a CSV file into rows, and its cells into names, numbers and details. The file is proved to be
  read to its end. Only tests check that a good file is accepted, that every row is kept and in order, and
  that joined rows and joined sheets are refused. The same goes for the kind of line ending, for how a
  column's name is spelled, and for the details' columns leaving the rest of the sheet as it was.
- Checking a log's lines, rounding a temperature or a pressure, and averaging the temperatures and the sound.
- Saturation's accuracy, against IAPWS-IF97 and a steam table.

Also only tested are the defaults, most of the reasons that are given for an unreadable trap, that a
change to a file is noticed, that a link can't lead out of the folder, canceling, that `repair_list` doesn't
panic, and the Rust tool. The tests' recordings are all made up, so check the settings on traps that you
know.

## Working on it
`stet prove` checks the proofs, and `stet test --scripts` runs the Stet tests and then the Rust ones. The
library's three calls are in traps.stet, and its modules are in src/, with their tests beside them. The tests
of whole surveys are in tests/, with a file for each subject. NOTES.md has the rules that must always hold,
and the finer ones that this page leaves out.
