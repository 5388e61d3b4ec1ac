// Labels steam traps from a survey's ultrasonic recordings, pipe temperatures and line pressures.

import ./src/steam { Degrees, LinePressure }

// Returns the temperature of saturated steam in °C, at a pressure in bar gauge.
export fn saturation_at(pressure: LinePressure) -> Degrees { steam.saturation(pressure) }
