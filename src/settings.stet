// What a caller can set about how a survey is judged.

import ./steam { Degrees }
import ./windows { Seconds, Span }

// How far from saturation still counts as near it, in °C.
pub type Margin = Degrees where it >= 0

// A side's highest reading less its lowest, in °C.
pub type Spread = Degrees where it >= 0

// How far below saturation a thermostatic trap lets condensate cool before it opens, in °C.
pub type Subcooling = Degrees where it >= 0

// A sound level in decibels from full scale, where a full-scale square wave is 0.
pub type Level = Int where it <= 0

// The time that's allowed for placing the probe, or for lifting it.
pub type Lead = Seconds where it >= 0

// How a survey is judged.
pub data Settings {
  // How far from saturation still counts as near it, in °C.
  margin: Margin,
  // A window under this level is quiet. Set it between a closed trap's level and an open one's.
  quiet_below_dbfs: Level = -40,
  // A sound or a quiet that lasts fewer seconds than this is a knock or a slip of the probe.
  min_stretch: Span = 0.5,
  // It takes a judged part of this many seconds to call a trap's sound continuous or silent. Set it
  // to more than a good trap's longest discharge.
  min_length: Span = 15,
  // No repair is called for if either side's readings spread by more than this, in °C.
  max_spread: Spread = 20,
  // How far below saturation a thermostatic trap lets condensate cool before it opens, in °C.
  subcooling: Subcooling = 30,
  // The judged part of a recording begins this many seconds after its start.
  lead_in: Lead = 0,
  // The judged part ends this many seconds before the end of the recording's last whole window.
  lead_out: Lead = 0,
}
