// Estimates the steam that a faulty trap loses.

import ./reports { Report }
import ./steam

// A flow of steam in kg/h, to a tenth.
pub type Loss = Decimal(1)

// Blow-through loses 0.285 × d² × √(P² − R²), for an orifice of d mm between absolute pressures of
// P and R bar. A leak loses a quarter of that.
pub fn estimate(report: Report) -> Loss? {
  claim (result is not none) == has_estimate(report)

  divisor = match report.label {
    :blowing_through => 1.0
    :leaking => 4.0
    :cycling | :plugged | :unreadable(_) => return none
  }

  orifice = try report.details.orifice

  // These count half pascals, so that half of the line's pressure is whole too. The flow is choked
  // below that half, so a lower return pressure lets no more through.
  line = 2 * steam.absolute_pascals(try report.pressure)
  back = max(2 * steam.absolute_pascals(report.details.return_pressure else 0), line / 2)
  if back >= line { return none }

  // The units are only divided out at the end, so that a loss that's exactly halfway is seen to be.
  scaled = F64(285 * orifice.units * orifice.units) * F64(line * line - back * back).sqrt()
  Loss.from_float(scaled / (scale * divisor), :half_even) else panic("a loss is under 200 t/h")
}

// Thousandths in 0.285, hundredths in a square mm, and half pascals in a bar.
const scale = 1000.0 * 100.0 * 200_000.0

// Whether steam is passing, through a known orifice, to a lower pressure.
pub spec fn has_estimate(report: Report) -> Bool {
  report.label is :leaking | :blowing_through
    and report.details.orifice is not none
    and report.pressure is some(line)
    and (report.details.return_pressure else 0) < line
}
