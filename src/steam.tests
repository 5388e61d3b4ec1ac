test "the equation gives IAPWS-IF97's own check values" {
  (kelvin, pascals) = each((300.0, 3536.58941), (500.0, 2638897.76), (600.0, 12344314.6))
  expect (boiling_pascals(kelvin - 273.15) / pascals - 1.0).abs() < 1e-8
}

test "saturation matches a printed steam table" {
  expect saturation(-0.513) == 81.3
  expect saturation(0) == 100.0
  expect saturation(1) == 120.4
  expect saturation(5) == 158.9
  expect saturation(7) == 170.5
  expect saturation(10) == 184.1
  expect saturation(20) == 214.9
  expect saturation(98.987) == 311.0
}

test "the range runs from the triple point to the critical point" {
  expect saturation(-1.007) == 0.3
  expect saturation(219.626) == 373.9
  expect LinePressure.of(-1.008) is none
  expect LinePressure.of(219.627) is none
}
