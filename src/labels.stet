// Decides a trap's label from its evidence.

import ./details { DetailFault, TrapType }
import ./duty { Duty }
import ./readings { LogFault, PipeTemperature, Temperatures }
import ./session { FileFault }
import ./settings { Margin, Settings, Subcooling }
import ./sheets { PressureFault }
import ./steam { Degrees }
import ./wav { AudioFault }

pub type Label = cycling | leaking | blowing_through | plugged | unreadable(Reason)

// Why a trap has no other label.
pub type Reason =
  | out_of_service
  | pressure(PressureFault)
  | detail(DetailFault)
  | cannot_drain
  | recording_file(FileFault)
  | recording(AudioFault)
  | no_signal
  | log_file(FileFault)
  | log(LogFault)
  | too_short
  | irregular_sound
  | silent_but_hot
  | cold_but_sounding
  | sides_reversed
  | above_saturation
  | no_hotter_than_condensate
  | not_steady
  | drains_without_pause

pub Label is Shown {
  fn text(self) -> Text {
    match self {
      :cycling => "cycling"
      :leaking => "leaking"
      :blowing_through => "blowing through"
      :plugged => "plugged"
      :unreadable(reason) => "unreadable: {reason}"
    }
  }
}

pub Reason is Shown {
  fn text(self) -> Text {
    match self {
      :out_of_service => "it's out of service"
      :pressure(fault) => "the pressure {fault}"
      :detail(fault) => "the {fault}"
      :cannot_drain => "it can't drain, since its return pressure isn't below its line's"
      :recording_file(fault) => "the recording {fault}"
      :recording(fault) => "the recording {fault}"
      :no_signal => "the probe gave no signal"
      :log_file(fault) => "the temperature log {fault}"
      :log(fault) => "the temperature log {fault}"
      :too_short => "the recording is too short to judge"
      :irregular_sound => "the sound is neither continuous, silent nor broken by two gaps"
      :silent_but_hot => "it's hot, but didn't discharge during the recording"
      :cold_but_sounding => "it's cold upstream, yet there's sound"
      :sides_reversed => "it's cold upstream and hot downstream, so check the thermometers' sides"
      :above_saturation => "it's hotter than saturation, so check the line's pressure"
      :no_hotter_than_condensate =>
        "at this pressure, condensate would be as hot as it is downstream"
      :not_steady => "its temperatures weren't steady"
      :drains_without_pause => "a good float trap also drains without a pause"
    }
  }
}

// All that a trap's label is decided on, apart from the settings.
pub data Evidence {
  duty: Duty,
  temperatures: Temperatures,
  // The saturation temperature at the line's pressure.
  saturation: Degrees,
  // The same at the return line's, if the sheet gives that.
  return_saturation: Degrees?,
  trap_type: TrapType?,
}

// A good trap's condensate flashes down to saturation in its return line, which is the boiling
// point in an open one, and a thermometer may read 5 °C high.
fn hottest_condensate(return_saturation: Degrees?) -> Degrees {
  max(return_saturation else steam.boiling_point, steam.boiling_point) + 5
}

// A subcooled side is below the margin, but no colder than the condensate that its trap holds back.
type Heat = cool | subcooled | near | above

fn heat(
  temperature: PipeTemperature,
  saturation: Degrees,
  margin: Margin,
  subcooling: Subcooling,
) -> Heat {
  if saturation - temperature > margin {
    if saturation - temperature - margin > subcooling { :cool } else { :subcooled }
  } else if temperature - saturation > margin {
    :above
  } else {
    :near
  }
}

pub fn decide(evidence: Evidence, settings: Settings) -> Label {
  claim is_supported(result, evidence, settings)
  claim follows_table(result, evidence, settings)
  claim is_faulty_without_details(result, evidence, settings)

  // No fitter is sent to a trap that cycles, or for heat that boiling condensate explains on a
  // thermometer that reads up to 5 °C high.
  claim if result is :blowing_through | :leaking | :plugged { evidence.duty.gaps.size < 2 }
  claim if result is :blowing_through { evidence.temperatures.downstream - 5 > 100 }
  claim if result is :blowing_through and evidence.return_saturation is some(condensate) {
    evidence.temperatures.downstream - 5 > condensate
  }

  // Nor is one sent to a float trap for draining as a good one does.
  claim if evidence.trap_type == :float { result is not :leaking }

  // Or to a thermostatic one for holding back condensate that hasn't cooled yet.
  claim if evidence.trap_type == :thermostatic and result is :plugged {
    evidence.temperatures.upstream + settings.margin + settings.subcooling < evidence.saturation
  }

  // A trap that has gone cold is never passed as good. Only a thermostatic one may run cooler.
  claim if evidence.saturation - evidence.temperatures.upstream > settings.margin
      and result is :cycling {
    evidence.trap_type == :thermostatic
      and evidence.saturation - evidence.temperatures.upstream
        <= settings.margin + settings.subcooling
  }

  // **Rule 17.** Steam is only said to pass where the pipe is hot enough to hold some.
  claim if result is :leaking | :blowing_through {
    may_hold_steam(evidence.temperatures.upstream, evidence.saturation, settings.margin)
  }

  // A trap that's heard to pass something is never called plugged.
  claim if result is :plugged { evidence.duty.pattern is :silent }

  Evidence { duty, temperatures, saturation, return_saturation, trap_type } = evidence
  Settings { margin, max_spread, subcooling, .. } = settings
  held_back: Subcooling = if trap_type == :thermostatic { subcooling } else { 0 }
  upstream = heat(temperatures.upstream, saturation, margin, subcooling: held_back)
  downstream = heat(temperatures.downstream, saturation, margin, subcooling: 0)
  is_hotter_than_condensate = temperatures.downstream > hottest_condensate(return_saturation)

  // No subcooling excuses this, since a trap that leaks has steam behind it, and not condensate.
  is_cold = upstream is :cool | :subcooled and temperatures.upstream < steam.boiling_point
  label: Label = match (duty.pattern, upstream, downstream) {
    (:too_short, _, _) => :unreadable(:too_short)
    (:continuous, _, :cool) if is_cold => :unreadable(:cold_but_sounding)
    (:continuous, _, :cool) => :leaking
    (:silent, :cool, :cool) => :plugged
    (_, :cool, :near | :above) | (:continuous, :subcooled, _) => :unreadable(:sides_reversed)
    (_, :cool, _) => :unreadable(:cold_but_sounding)
    (:intermittent, _, _) => :cycling
    (:silent, _, _) => :unreadable(:silent_but_hot)
    (:irregular, _, _) => :unreadable(:irregular_sound)
    (:continuous, :near, :near) if is_hotter_than_condensate => :blowing_through
    (:continuous, :near, :near) => :unreadable(:no_hotter_than_condensate)
    (:continuous, _, _) => :unreadable(:above_saturation)
  }

  // One wild reading can carry a mean across the margin. A cycling trap's sides really do swing.
  spread = max(temperatures.upstream_extremes.spread(), temperatures.downstream_extremes.spread())
  if label is :leaking | :blowing_through | :plugged and spread > max_spread {
    return :unreadable(:not_steady)
  }

  if label is :leaking and trap_type == :float { return :unreadable(:drains_without_pause) }

  label
}

// Whether a pipe is hot enough to boil water, in the open air or at its line's own pressure.
pub spec fn may_hold_steam(pipe: Degrees, saturation: Degrees, margin: Degrees) -> Bool {
  pipe >= 100 or pipe + margin >= saturation
}

// **Rules 1 to 4,** in the spec's words.
pub spec fn is_supported(label: Label, evidence: Evidence, settings: Settings) -> Bool {
  Evidence { duty, temperatures, saturation, .. } = evidence
  margin = settings.margin
  is_continuous = duty.pattern is :continuous
  is_cool_downstream = temperatures.downstream < saturation - margin
  if is_continuous and is_cool_downstream { return label is :leaking | :unreadable(_) }
  match label {
    :blowing_through =>
      is_continuous and saturation - margin <= temperatures.downstream <= saturation + margin
    :plugged => temperatures.upstream < saturation - margin
    :cycling => duty.gaps.size >= 2
    :leaking | :unreadable(_) => true
  }
}

// README.md's table, both ways: a trap has one of the four labels exactly when it fits that label's
// row. So any other trap is unreadable.
pub spec fn follows_table(label: Label, evidence: Evidence, settings: Settings) -> Bool {
  Evidence { duty, temperatures, saturation, return_saturation, trap_type } = evidence
  Settings { margin, max_spread, subcooling, .. } = settings
  Temperatures { upstream, downstream, upstream_extremes, downstream_extremes } = temperatures
  is_steady = upstream_extremes.highest - upstream_extremes.lowest <= max_spread
    and downstream_extremes.highest - downstream_extremes.lowest <= max_spread
  low = saturation - margin
  high = saturation + margin
  is_cool_upstream = upstream < if trap_type == :thermostatic { low - subcooling } else { low }
  (label is :cycling) == (duty.gaps.size >= 2 and not is_cool_upstream)
    and (label is :leaking)
      == (duty.pattern is :continuous
        and not (upstream < 100 and upstream < low)
        and downstream < low
        and is_steady
        and trap_type != :float)
    and (label is :blowing_through)
      == (duty.pattern is :continuous
        and low <= upstream <= high
        and low <= downstream <= high
        and downstream > 105
        and not (return_saturation is some(condensate) and downstream <= condensate + 5)
        and is_steady)
    and (label is :plugged)
      == (duty.pattern is :silent and is_cool_upstream and downstream < low and is_steady)
}

// **Rule 12.** A label that calls for a repair is also the table's for a trap with no details.
pub spec fn is_faulty_without_details(
  label: Label,
  evidence: Evidence,
  settings: Settings,
) -> Bool {
  without_details = Evidence { ..evidence, return_saturation: none, trap_type: none }
  label is :cycling | :unreadable(_) or follows_table(label, without_details, settings)
}
