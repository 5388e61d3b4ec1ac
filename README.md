# traps
Labels steam traps from a survey's ultrasonic recordings, pipe temperatures and line pressures. Each
trap is cycling, leaking, blowing through, plugged or unreadable, and comes with its evidence. It's a
Stet library that a Rust program calls.

## Try it
Build the crate, and then run the small tool in hosts/rust on a made-up session, with a margin of 10 °C:

    stet release traps.stet --lib rust -o dist/rust
    cd hosts/rust
    cargo run -q -- --sample target/demo
    cargo run -q -- target/demo target/demo/pressures.csv 10

It prints five traps, of which this is the first:

    ST-101: cycling
        loud for 8.0 of 20.0 s, mean -21 dBFS, gaps at 5.0-10.0, 13.0-18.0 s
        168.0 °C upstream, 101.0 °C downstream
        saturation is 170.5 °C at 7.000 barg

In your own tool, add `stet_traps = { path = "dist/rust" }` to the dependencies:

```rust
use stet_traps::{stet, survey, Settings};

fn main() -> Result<(), Box<dyn std::error::Error>> {
    let settings = Settings::with_defaults("10".parse()?); // the margin, in °C
    for report in stet::block_on(survey("session", "session/pressures.csv", &settings))? {
        println!("{}: {}", report.trap, report.label);
    }
    Ok(())
}
```

`survey` is async, runs on any executor, and is canceled when it's dropped. It yields between windows
of sound, but each read blocks its thread. It only fails if the folder or the sheet can't be used.
Any other problem makes one trap unreadable, with a reason. 500 recordings of a minute at 192 kHz
(11.5 GB, in the system's cache) took 2.6 s and 15 MB of memory.

## The files
| File | What it holds |
|-|-|
| The sheet | CSV with the columns `trap` and `pressure_barg` |
| TRAP.wav | The probe's sound, in mono. It's PCM of 8, 16, 24 or 32 bits, or floats of 32 |
| TRAP.csv | The columns `seconds`, `upstream_c` and `downstream_c`. `seconds` counts from the start of the recording, and one row is enough |

## The labels
Sound is measured in windows of 0.1 s, and temperatures are their means across the recording. A side
is *cool* if it's below saturation by more than the margin, and *near* if it's within the margin.

| Label | Sound | Upstream | Downstream |
|-|-|-|-|
| cycling | Two gaps or more | Not cool | Any |
| leaking | Continuous | Any | Cool |
| blowing through | Continuous | Near | Near, and over 100 °C |
| plugged | Silent | Cool | Cool |
| unreadable | Anything else | | |

A *burst* is a stretch of loud windows, and a *pause* is one of quiet windows. A *gap* is the time
between two bursts, with a pause in it. *Continuous* sound is loud 90% of the time or more, and has no
pause. A *silent* trap is quiet 90% of the time or more, and has no burst.

| Setting | Default | Meaning |
|-|-|-|
| `margin` | None | In °C. Allow for how low a surface thermometer reads |
| `quiet_below_dbfs` | -40 | A window under this level is quiet. Set it for your probe and its gain |
| `min_stretch` | 0.5 s | The shortest burst or pause |
| `min_length` | 15 s | The shortest recording that can be continuous or silent |

## What's proved
Of the reports that `survey` returns, by the evidence in each:
- A trap is blowing through only if its sound is continuous and its downstream side is near saturation.
- Continuous sound with a cool downstream side is leaking or unreadable.
- A trap is plugged only if its upstream side is cool, and cycling only if it has two gaps or more.
- Every trap that isn't unreadable has a pressure, the saturation at that pressure, a duty pattern
  and both temperatures.
- No trap is listed twice.

Of the steps on the way:
- The saturation temperature never falls as pressure rises.
- Given which windows are loud, each gap that's reported is really there, and is reported once. In a
  recording of `min_length` or more, sound is called continuous exactly when it is, and silent only
  when it is.
- Given the evidence, a trap that fits one of the table's first four rows gets that label. A trap with
  two gaps is never called faulty, one that's cool upstream is never called cycling, and one at 100 °C
  or less downstream is never called blowing through.
- A trap whose pressure, recording or log couldn't be read is unreadable.

## What's only tested
Reading the files and matching them to traps, that no trap is left out, deciding which windows are
loud, that no gap is missed, the means, and the Rust tool. So is saturation's accuracy, against
IAPWS-IF97 and a steam table. Arithmetic and indexes that aren't proved safe are checked at run time.
The tests' recordings are all made up, so check the settings on traps that you know.
