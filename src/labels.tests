import ./settings { Spread }

const continuous = "##########"
const intermittent = "##..##..##"
const silent = ".........."

const usual = Settings { margin: 10 }

// The evidence of a trap with this sketch of its sound, and no details.
fn evidence_of(sketch: Str, temperatures: Temperatures, saturation: Degrees) -> Evidence {
  Evidence {
    duty: duty.measured(sketch, min_stretch: 0.2),
    temperatures,
    saturation,
    return_saturation: none,
    trap_type: none,
  }
}

// Saturation at 7 bar is 170.5 °C.
fn label(
  sketch: Str,
  upstream: PipeTemperature,
  downstream: PipeTemperature,
  saturation: PipeTemperature = 170.5,
) -> Label {
  decide(evidence_of(sketch, readings.constant(upstream, downstream), saturation), usual)
}

test "blow-through takes a downstream side within the margin, on either side" {
  expect label(continuous, 169, 160.4) == :leaking
  expect label(continuous, 169, 160.5) == :blowing_through
  expect label(continuous, 169, 180.5) == :blowing_through
  expect label(continuous, 169, 180.6) == :unreadable(:above_saturation)
}

test "a hot downstream side isn't blow-through without continuous sound" {
  expect label(intermittent, 169, 168) == :cycling
  expect label(silent, 169, 168) == :unreadable(:silent_but_hot)
  expect label("####..####", 169, 168) == :unreadable(:irregular_sound)
  expect label("#####", 169, 168) == :unreadable(:too_short)
}

test "plugged takes an upstream side that's below saturation by more than the margin" {
  expect label(silent, 160.5, 30) == :unreadable(:silent_but_hot)
  expect label(silent, 160.4, 30) == :plugged
}

test "a cold trap that makes sound is neither plugged, leaking nor good" {
  expect label(each(intermittent, continuous), 40, 30) == :unreadable(:cold_but_sounding)
}

test "a cold trap with irregular sound, or too little of it, isn't plugged" {
  expect label("####..####", 40, 30) == :unreadable(:cold_but_sounding)
  expect label(".....", 40, 30) == :unreadable(:too_short)
}

// The table's proof doesn't say which reason an unreadable trap is given.
test "an unreadable trap's reason is true of it" {
  sketch = each(continuous, intermittent, silent, "####..####", "#####")
  upstream: PipeTemperature = each(160.4, 160.5, 180.5, 180.6)
  downstream: PipeTemperature = each(160.4, 160.5, 180.5, 180.6)
  :unreadable(reason) = label(sketch, upstream, downstream) else return
  expect match reason {
    :too_short => sketch == "#####"
    :irregular_sound => sketch == "####..####" and upstream >= 160.5
    :silent_but_hot => sketch == silent and upstream >= 160.5
    :cold_but_sounding => sketch != silent and upstream < 160.5 and downstream < 160.5
    :sides_reversed => upstream < 160.5 <= downstream
    :above_saturation => sketch == continuous and max(upstream, downstream) > 180.5
    else => false
  }
}

test "too wide a spread, on either side, only changes a label that calls for a repair" {
  sketch = each(continuous, intermittent, silent, "####..####", "#####")
  (upstream, downstream, saturation): (PipeTemperature, PipeTemperature, PipeTemperature) =
    (each(100, 169, 190), each(100, 169, 190), each(170.5, 100))
  var temperatures = readings.constant(upstream, downstream)
  spread: Spread = each(20, 20.1)
  if each(true, false) {
    temperatures.upstream_extremes.lowest -= spread
  } else {
    temperatures.downstream_extremes.highest += spread
  }

  if_steady = label(sketch, upstream, downstream, saturation)
  is_refused = spread == 20.1 and if_steady is not :cycling | :unreadable(_)
  expect decide(evidence_of(sketch, temperatures, saturation), usual)
    == if is_refused { :unreadable(:not_steady) } else { if_steady }
}

test "swapped thermometers don't condemn a trap" {
  expect label(each(continuous, intermittent, silent), 100, 169) == :unreadable(:sides_reversed)
}

test "a sheet with too low a pressure doesn't make blow-through" {
  expect label(continuous, 169, 112, saturation: 120.4) == :unreadable(:above_saturation)
}

test "at low pressure, boiling condensate isn't blow-through" {
  expect label(continuous, 107, each(100, 100.1, 105), saturation: 107.4)
    == :unreadable(:no_hotter_than_condensate)
  expect label(continuous, 107, 105.1, saturation: 107.4) == :blowing_through
  expect label(continuous, 107, 97.3, saturation: 107.4) == :leaking
}

fn thermostatic_label(
  sketch: Str,
  upstream: PipeTemperature,
  downstream: PipeTemperature,
  subcooling: Subcooling = usual.subcooling,
) -> Label {
  evidence = evidence_of(sketch, readings.constant(upstream, downstream), 170.5)
  decide(Evidence { ..evidence, trap_type: :thermostatic }, Settings { ..usual, subcooling })
}

test "a subcooled trap is judged as a hot one, unless its sound is continuous" {
  upstream: PipeTemperature = each(130.5, 160.4)
  downstream: PipeTemperature = each(80, 150, 165, 190)
  sketch = each(intermittent, silent, "####..####", "#####")
  expect thermostatic_label(sketch, upstream, downstream) == label(sketch, 169, downstream)
  expect thermostatic_label(continuous, upstream, downstream)
    == label(continuous, upstream, downstream)
}

test "a thermostatic trap that isn't subcooled is judged as any other" {
  upstream: PipeTemperature = each(130.4, 160.5, 180.6)
  downstream: PipeTemperature = each(80, 150, 165, 190)
  sketch = each(continuous, intermittent, silent, "####..####", "#####")
  expect thermostatic_label(sketch, upstream, downstream) == label(sketch, upstream, downstream)
}

test "the subcooling may be as large as its type allows" {
  expect thermostatic_label(silent, -90, -90, Degrees.units(Int.max_value()))
    == :unreadable(:silent_but_hot)
}
