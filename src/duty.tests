import ./settings { Level }
import ./windows { Span }

// Measures a sketch in which # is a loud window and . is a quiet one.
pub fn measured(sketch: Str, start: Size = 0, min_stretch: Span = 0.3) -> Duty {
  powers = sketch.bytes.map(mark => if mark == '#' { 0.1 } else { 1e-6 })
  measure(JudgedPart { start, powers }, Settings { margin: 10, min_stretch, min_length: 1 })
}

fn loud_time_of(power: F64, quiet_below_dbfs: Level) -> Seconds {
  measure(
    JudgedPart { start: 0, powers: [power] },
    Settings { margin: 10, quiet_below_dbfs },
  ).loud_time
}

test "a window that's exactly at the quiet level is loud, and one just under it is quiet" {
  (level, power) = each((0, 1.0), (-10, 0.1), (-40, 0.0001), (-90, 1e-9))
  expect loud_time_of(power, level) == 0.1
  expect loud_time_of(power * 0.999_999, level) == 0
}

test "digital silence is quiet, however low the level is set" {
  expect loud_time_of(0.0, Int.min_value()) == 0
}

test "sound without a pause is continuous, though the probe may slip" {
  expect measured("##########").pattern == :continuous
  expect measured("#########..#########").pattern == :continuous
}

test "one pause, or many slips, and it isn't continuous" {
  expect measured("#################...#################").pattern == :irregular
  expect measured("###..###..###..###").pattern == :irregular
}

test "two gaps make it intermittent, and are reported" {
  expect measured("###...####.....###") == Duty {
    pattern: :intermittent,
    length: 1.8,
    loud_time: 1,
    gaps: [Gap { start: 0.3, end: 0.6 }, Gap { start: 1, end: 1.5 }],
  }
}

test "windows that were skipped count in a gap's times, and in nothing else" {
  expect measured("###...####.....###", start: 25) == Duty {
    ..measured("###...####.....###"),
    gaps: [Gap { start: 2.8, end: 3.1 }, Gap { start: 3.5, end: 4 }],
  }

  expect measured("#########", start: 25).pattern == :too_short
}

test "a probe that's placed late and lifted early makes no gaps" {
  duty = measured("....############....")
  expect duty.gaps.is_empty()
  expect duty.pattern == :irregular
}

test "a knock neither splits a gap nor ends a silence" {
  expect measured("###....#....###").gaps == [Gap { start: 0.3, end: 1.2 }]
  expect measured("#..........#.............#....").pattern == :silent
}

test "a burst, or many knocks, and it isn't silent" {
  expect measured("...............###...............").pattern == :irregular
  expect measured("#...#...#...#...").pattern == :irregular
}

test "a short recording is neither continuous nor silent" {
  expect measured(each("", ".........", "#########")).pattern == :too_short
}

test "every gap is found, as a search of the sketch finds them" (runs: List<(Bool, u8)>) {
  sketch = runs.map(((loud, size)) => (if loud { "#" } else { "." }).repeat(size % 6)).join("")
  pieces = sketch.split_text("###").list()
  between_bursts = if pieces.size > 2 { pieces[1..pieces.size - 1] } else { pieces[..0] }
  expect measured(sketch).gaps.size == between_bursts.count(piece => piece.contains("..."))
}
