// The temperature at which water boils at a line's pressure.

// Degrees Celsius, to a tenth.
pub type Degrees = Decimal(1)

// Where water boils in the open air.
pub const boiling_point: Degrees = 100

// Pressure in bar, to a thousandth.
pub type Bar = Decimal(3)

// A pressure above the standard atmosphere. Water only boils between these two, which are its
// triple point and its critical point.
pub type LinePressure = Bar where -1.007 <= it <= 219.626

// Returns none unless the pressure is in range once it's rounded.
pub fn line_pressure(bar: F64) -> LinePressure? {
  LinePressure.of(try Bar.from_float(bar, :half_even))
}

const atmosphere_pascals = 101_325
const pascals_per_millibar = 100
const critical_tenths = 3739

// Item i is the absolute pressure, in pascals, from which saturation rounds to over i tenths of a
// degree.
const thresholds: List<Int> = List.filled_by(critical_tenths, i => {
  boiling_pascals((F64(i) + 0.5) / 10.0).ceil().to_int() else panic("it's below the critical point")
})

// Returns the temperature of saturated steam, to the nearest tenth of a degree.
pub fn saturation(pressure: LinePressure) -> Degrees {
  // Counting can't fall as the pressure rises, however the formula's floats were rounded.
  Degrees.units(count_reached(thresholds, absolute_pascals(pressure)))
}

pub fn absolute_pascals(pressure: LinePressure) -> Int {
  pressure.units * pascals_per_millibar + atmosphere_pascals
}

fn count_reached(levels: [Int], pascals: Int) -> Size { levels.count(level => level <= pascals) }

// **Rule 5.**
pub proof fn saturation_never_falls(lower: LinePressure, higher: LinePressure) {
  require lower <= higher

  claim saturation(lower) <= saturation(higher)
}

// The saturation-pressure equation of IAPWS-IF97 (equation 30), in that standard's own letters.
fn boiling_pascals(celsius: F64) -> F64 {
  kelvin = celsius + 273.15
  theta = kelvin - 0.23855557567849 / (kelvin - 650.17534844798)
  a = theta * theta + 1167.0521452767 * theta - 724213.16703206
  b = -17.073846940092 * theta * theta + 12020.82470247 * theta - 3232555.0322333
  c = 14.91510861353 * theta * theta - 4823.2657361591 * theta + 405113.40542057
  (2.0 * c / (-b + (b * b - 4.0 * a * c).sqrt())).powi(4) * 1e6
}
