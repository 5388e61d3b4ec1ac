import ./windows { Seconds }

// The means across a steady sound of one second.
fn means_of(rows: Str, skipped: Size = 0) -> Means {
  means(
    JudgedPart { start: skipped, powers: [0.01; 10] },
    parse_log("seconds,upstream_c,downstream_c\n{rows}"),
  )
}

// The temperatures of a trap whose thermometers never moved.
pub fn constant(upstream: PipeTemperature, downstream: PipeTemperature) -> Temperatures {
  Temperatures {
    upstream,
    downstream,
    upstream_extremes: Extremes { lowest: upstream, highest: upstream },
    downstream_extremes: Extremes { lowest: downstream, highest: downstream },
  }
}

test "one reading stands for the whole recording" {
  expect means_of("{each("0", "0.5", "1")},169.96,99.04").temperatures == constant(170, 99)
}

test "the sound's level is that of its mean power" {
  log = [Logged { seconds: 0.0, upstream: 170.0, downstream: 100.0 }]
  expect (means(JudgedPart { start: 0, powers: [0.0, 0.02] }, log).sound_dbfs + 20.0).abs() < 1e-9
  expect means(JudgedPart { start: 0, powers: [0.0] }, log).sound_dbfs == -F64.infinity()
}

test "readings are weighted by time, and not by how many there are" {
  expect means_of("0,100,20\n0,100,20\n0.01,100,20\n0.02,100,20\n0.98,200,40").temperatures
    == Temperatures {
      upstream: 150,
      downstream: 30,
      upstream_extremes: Extremes { lowest: 100, highest: 200 },
      downstream_extremes: Extremes { lowest: 20, highest: 40 },
    }
}

test "the extremes are rounded, and count readings that no window takes" {
  expect means_of("0,16.04,650.06\n0,169,110\n1,169,110\n1,170.25,99.95").temperatures
    == Temperatures {
      upstream: 169,
      downstream: 110,
      upstream_extremes: Extremes { lowest: 16, highest: 170.2 },
      downstream_extremes: Extremes { lowest: 100, highest: 650.1 },
    }
}

test "readings from outside the recording are left out" {
  expect means_of("-0.1,20,20\n0.5,170,100\n1.1,20,20").temperatures == constant(170, 100)
  expect means_of(
    each("", "-1,170,100\n2,170,100", "-0.001,170,100\n1.001,170,100")
  ) fails :none_during_recording
}

// Most tenths aren't exact as floats, so a sum of two could miss a reading that's at an end.
test "a part has the readings at its two ends, wherever it begins, and none beyond them" {
  for skipped in 1..600 {
    (start, end) = (Seconds.units(skipped), Seconds.units(skipped + 10))
    (before, after) = ("{start - 0.1}99,20,20", "{end}01,20,20")
    expect means_of("{before}\n{start},170,100\n{end},160,110\n{after}", skipped).temperatures
      == Temperatures {
        upstream: 165,
        downstream: 105,
        upstream_extremes: Extremes { lowest: 160, highest: 170 },
        downstream_extremes: Extremes { lowest: 100, highest: 110 },
      }

    expect means_of("{before}\n{after}", skipped) fails :none_during_recording
  }
}

test "the ends of the range can be averaged" {
  expect means_of("0,700,-90").temperatures == constant(700, -90)
}

// This is the one place where a survey isn't proved never to panic.
test "rounding can't carry a day's mean out of the range" {
  (hottest, coldest) = each((700.0, -90.0), (699.999_999_999_999_9, -89.999_999_999_999_99))
  log = [Logged { seconds: 0.0, upstream: hottest, downstream: coldest }]
  expect means(JudgedPart { start: 0, powers: List.filled(864_000, 1.0) }, log).temperatures
    == constant(700, -90)
}

test "a log with a bad line is refused" {
  row = each("1,170", "1,OL,100", "1,999.9,100", "1,170,-127", "inf,170,100", "1,170,5,100,5")
  expect means_of("0,170,100\n{row}") fails :bad_reading(3)
}

test "a log's second header is a bad line" {
  expect means_of("0,170,100\nseconds,downstream_c,upstream_c\n1,100,170") fails :bad_reading(3)
}

test "a temperature that's just out of range, on either side, refuses the log" {
  celsius = each("-90.01", "700.01")
  expect means_of(each("0,{celsius},100", "0,170,{celsius}")) fails :bad_reading(2)
}

test "a log that goes back in time, or has other units, is refused" {
  expect means_of("1,170,100\n0,170,100") fails :out_of_order(3)
  expect means_of("0,170,100\n1,170,100\n0.99,170,100") fails :out_of_order(4)
  expect parse_log("seconds,upstream_f,downstream_f\n0,338,212") fails :bad_csv(
    :missing_column("upstream_c")
  )
}

test "the means match a search for each window's nearest reading" (
  heats: List<(u8, u8)>,
  size: u8,
  lead: u8,
  is_fast: Bool,
) {
  // The times are uneven, and no window's middle is halfway between two of them. A fast logger
  // writes several times in each window.
  var log = List<Logged>(), seconds = if is_fast { 0.001 } else { 0.0 }
  for (wait, heat) in heats {
    log.push(Logged { seconds, upstream: F64(heat), downstream: 255.0 - F64(heat) })
    seconds += (if is_fast { 0.008 } else { 0.2 }) * F64(1 + wait % 5)
  }

  windows = Int(size) + 1
  skipped = each(0, Int(lead) % 32)
  during =
    log.filter(logged => F64(skipped) / 10.0 <= logged.seconds <= F64(skipped + windows) / 10.0)
  if during.is_empty() { return }
  var total = 0.0
  for window in skipped..skipped + windows {
    nearest = during.min_by(logged => (logged.seconds - 0.1 * F64(window) - 0.05).abs())
    total += (nearest else panic("it isn't empty")).upstream
  }

  found = means(JudgedPart { start: skipped, powers: List.filled(windows, 1.0) }, log).temperatures
  expect found.upstream == Degrees.from_float(total / F64(windows), :half_even)
  expect found.downstream
    == Degrees.from_float((255.0 * F64(windows) - total) / F64(windows), :half_even)
}
