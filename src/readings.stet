// Lines a temperature log up with a recording's windows, and averages across them.

import ./csv_files { Row, SheetFault }
import ./leads { JudgedPart }
import ./steam { Degrees }
import ./wav
import ./windows { in_seconds }

// A pipe's temperature in °C, from the coldest weather to the hottest steam plant. A thermometer's
// error codes, such as -127 and 999.9, are outside this range.
pub type PipeTemperature = Degrees where -90 <= it <= 700

// The lowest and highest of one side's readings.
pub data Extremes { lowest: PipeTemperature, highest: PipeTemperature }

pub fn Extremes.spread(self) -> Degrees { @highest - @lowest }

// The temperatures on each side of a trap, across the judged part of its recording. The first two
// are the means.
pub data Temperatures {
  upstream: PipeTemperature,
  downstream: PipeTemperature,
  upstream_extremes: Extremes,
  downstream_extremes: Extremes,
}

// What's wrong with a temperature log. A number is a line's, counted from 1.
pub type LogFault =
  | bad_csv(SheetFault)
  | bad_reading(Int)
  | out_of_order(Int)
  | none_during_recording

pub LogFault is Shown {
  fn text(self) -> Text {
    match self {
      :bad_csv(fault) => "{fault}"
      :bad_reading(line) =>
        "doesn't have a time and two temperatures from -90 to 700 °C on line {line}"
      :out_of_order(line) => "goes back in time on line {line}"
      :none_during_recording => "has no reading from during the recording"
    }
  }
}

// A row of the log. Its time counts from the start of the recording.
pub data Logged { seconds: F64, upstream: F64, downstream: F64 }

// What the three instruments read in one window.
data Reading { power: F64, upstream: F64, downstream: F64 }
Reading is vector

// The means across a part of a recording.
pub data Means {
  // The sound's level, in decibels from full scale. It's minus infinity if there was none at all.
  sound_dbfs: F64,
  temperatures: Temperatures,
}

pub fn parse_log(bytes: [u8]) -> List<Logged> fails LogFault {
  columns = ["seconds", "upstream_c", "downstream_c"]
  rows = csv_files.rows(bytes, columns, [], row => (row.line, logged_in(row))) catch fault {
    fail :bad_csv(fault)
  }

  var log = List<Logged>()
  for (line, reading) in rows {
    // A thermometer that failed once may have been wrong on the other lines too.
    logged = reading else fail :bad_reading(line)
    if log.last() is some(last) and logged.seconds < last.seconds { fail :out_of_order(line) }
    log.push(logged)
  }

  log
}

fn logged_in(row: Row) -> Logged? {
  seconds = try row.number("seconds")
  upstream = try row.number("upstream_c")
  downstream = try row.number("downstream_c")
  if not (is_plausible(upstream) and is_plausible(downstream)) { return none }
  Logged { seconds, upstream, downstream }
}

// This is PipeTemperature's range. Readings are averaged before they're rounded.
fn is_plausible(celsius: F64) -> Bool { -90.0 <= celsius <= 700.0 }

pub fn means(part: JudgedPart, log: [Logged]) -> Means fails LogFault {
  require not part.powers.is_empty()

  claim fails == not log.any(logged => is_during(logged, part.start, part.start + part.powers.size))
  claim if succeeds {
    has_extremes_of(result.temperatures, log, part.start, part.start + part.powers.size)
  }

  // Before and after these windows, the thermometers may have been off the pipe, or warming up.
  (from, to) = (in_seconds(F64(part.start)), in_seconds(F64(part.end())))
  during = log.filter(logged => from <= logged.seconds <= to)
  prove identical(during, log.filter(logged => is_during(logged, part.start, part.end())))
  if during.is_empty() { fail :none_during_recording }
  average(part, during)
}

// **Rule 14.** Whatever was logged before or after these windows, the means are the same.
pub proof fn other_readings_change_nothing(part: JudgedPart, log: [Logged], other: [Logged]) {
  require not part.powers.is_empty()
  require identical(
    log.filter(logged => is_during(logged, part.start, part.start + part.powers.size)),
    other.filter(logged => is_during(logged, part.start, part.start + part.powers.size)),
  )

  claim if means(part, log) returns found {
    means(part, other) returns same and identical(found, same)
  }
}

// Each window takes the reading that's nearest to its middle, so a logger that wrote more often for
// a while doesn't give that time more weight. The extremes also count readings that no window
// takes.
fn average(part: JudgedPart, during: [Logged]) -> Means {
  require not part.powers.is_empty() and not during.is_empty()

  var total = Reading { power: 0.0, upstream: 0.0, downstream: 0.0 }, nearest = 0
  for window, power in part.powers {
    middle = in_seconds(F64(part.start + window) + 0.5)
    while during.get(nearest + 1) is some(next)
        and during[nearest].seconds + next.seconds <= 2.0 * middle {
      nearest += 1
    }

    logged = during[nearest]
    total += Reading { power, upstream: logged.upstream, downstream: logged.downstream }
  }

  mean = total / F64(part.powers.size)
  Means {
    sound_dbfs: wav.dbfs(mean.power),
    temperatures: Temperatures {
      upstream: rounded(mean.upstream),
      downstream: rounded(mean.downstream),
      upstream_extremes: extremes(during.map(logged => rounded(logged.upstream))),
      downstream_extremes: extremes(during.map(logged => rounded(logged.downstream))),
    },
  }
}

fn extremes(side: [PipeTemperature]) -> Extremes {
  require not side.is_empty()

  Extremes { lowest: side.min() else never, highest: side.max() else never }
}

// `celsius` is a plausible reading, or a mean of them.
fn rounded(celsius: F64) -> PipeTemperature {
  degrees = Degrees.from_float(celsius, :half_even) else panic("readings and means are finite")
  PipeTemperature.of(degrees) else panic("a mean lies between its readings, which are in range")
}

// Whether no two readings of one side, from during these windows, differ by more than `limit`.
pub spec fn agree_within(log: [Logged], start: Int, end: Int, limit: Degrees) -> Bool {
  during = log.filter(logged => is_during(logged, start, end))
  every one in during {
    every other in during {
      rounded(one.upstream) - rounded(other.upstream) <= limit
        and rounded(one.downstream) - rounded(other.downstream) <= limit
    }
  }
}

// Whether each side has the lowest and highest of all that was logged during these windows.
pub spec fn has_extremes_of(found: Temperatures, log: [Logged], start: Int, end: Int) -> Bool {
  during = log.filter(logged => is_during(logged, start, end))
  are_extremes_of(found.upstream_extremes, during.map(logged => rounded(logged.upstream)))
    and are_extremes_of(found.downstream_extremes, during.map(logged => rounded(logged.downstream)))
}

spec fn are_extremes_of(found: Extremes, side: [PipeTemperature]) -> Bool {
  side.has(found.lowest)
    and side.has(found.highest)
    and every reading in side { found.lowest <= reading <= found.highest }
}

// Whether it was logged during the windows from `start` up to `end`, including at their two ends.
// It has its own 10 windows to a second, so that the code is held to README.md's 0.1 s.
spec fn is_during(logged: Logged, start: Int, end: Int) -> Bool {
  F64(start) / 10.0 <= logged.seconds <= F64(end) / 10.0
}
