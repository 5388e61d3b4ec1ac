test "the equation gives IAPWS-IF97's own check values" {
  (kelvin, pascals) = each((300.0, 3536.58941), (500.0, 2638897.76), (600.0, 12344314.6))
  expect (boiling_pascals(kelvin - 273.15) / pascals - 1.0).abs() < 1e-8
}

test "saturation matches a printed steam table" {
  expect saturation(-0.513) == 81.3
  expect saturation(0) == 100.0
  expect saturation(1) == 120.4
  expect saturation(5) == 158.9
  expect saturation(7) == 170.5
  expect saturation(10) == 184.1
  expect saturation(20) == 214.9
  expect saturation(98.987) == 311.0
}

test "the range runs from the triple point to the critical point" {
  expect saturation(-1.007) == 0.3
  expect saturation(219.626) == 373.9
  expect LinePressure.of(-1.008) is none
  expect LinePressure.of(219.627) is none
}

// The standard's equation 31, which goes from pressure to temperature. The library doesn't use it.
fn boiling_celsius(pressure: LinePressure) -> F64 {
  beta = ((F64(pressure.units) / 1000.0 + 1.01325) / 10.0).pow(0.25)
  e = beta * beta - 17.073846940092 * beta + 14.91510861353
  f = 1167.0521452767 * beta * beta + 12020.82470247 * beta - 4823.2657361591
  g = -724213.16703206 * beta * beta - 3232555.0322333 * beta + 405113.40542057
  d = 2.0 * g / (-f - (f * f - 4.0 * e * g).sqrt())
  sum = 650.17534844798 + d
  (sum - (sum * sum - 4.0 * (-0.23855557567849 + 650.17534844798 * d)).sqrt()) / 2.0 - 273.15
}

test "saturation is IAPWS-IF97's to the nearest tenth, across the whole range" {
  for millibar in -1007..=219_626 by 97 {
    pressure = LinePressure.of(Bar.units(millibar)) else panic("it's in range")
    expect (F64(saturation(pressure).units) / 10.0 - boiling_celsius(pressure)).abs() < 0.050_001
  }
}
