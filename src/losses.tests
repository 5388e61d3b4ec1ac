import ./details { Details, Orifice }
import ./labels { Label }
import ./steam { LinePressure }

fn loss_of(label: Label, orifice: Orifice?, line: LinePressure, back: LinePressure?) -> Loss? {
  details = Details { orifice, return_pressure: back }
  estimate(Report { trap: "T1", label, pressure: line, details })
}

test "a return pressure only lessens the loss once it's over half of the line's" {
  expect loss_of(:blowing_through, 3, 7, each(none, -1, 2)) == 17.8
  expect loss_of(:blowing_through, 3, 7, 5) == 13.6
}

test "a leak loses a quarter as much, and is rounded last" {
  // A quarter of 17.8 would be 4.45, but it's of 17.8003.
  expect loss_of(:leaking, 3, 7, none) == 4.5
}

test "there's no estimate without passing steam, an orifice and a drop in pressure" {
  expect loss_of(each(Label.plugged, Label.cycling, Label.unreadable(:not_steady)), 3, 7, 0) is none
  expect loss_of(:blowing_through, none, 7, 0) is none
  expect loss_of(:leaking, 3, each(-0.3, 0), none) is none
  expect loss_of(:leaking, 3, 7, each(7, 8)) is none
  expect loss_of(:leaking, 3, -0.3, -0.9) == 0.4
}

test "the smallest and the largest losses are estimated" {
  expect loss_of(:leaking, 0.1, -1.006, -1.007) == 0
  expect loss_of(:blowing_through, 50, 219.626, none) == 136_143.9
}

test "a loss that's exactly halfway rounds to the even tenth" {
  // P and R are 29 and 21 times 0.06125 bar, so the root is 1.225, and the loss is 139.65.
  expect loss_of(:blowing_through, 20, 0.763, 0.273) == 139.6
}

// This squares README.md's formula, so that it needs no floats.
test "a loss is within 0.05 kg/h of the formula's" (
  is_leak: Bool,
  orifice: Orifice,
  line: LinePressure,
  back: LinePressure?,
) {
  // In millionths of a bar.
  p = i128(line.units) * 1000 + 1_013_250
  r = max(i128((back else 0).units) * 1000 + 1_013_250, p / 2)
  found = loss_of(if is_leak { :leaking } else { :blowing_through }, orifice, line, back)
  expect (found is none) == (r >= p)

  // Both sides are in units of 1e-11 kg/h of blow-through.
  loss = found else return
  factor = i128(285 * orifice.units * orifice.units)
  half_tenth: i128 = if is_leak { 20_000_000_000 } else { 5_000_000_000 }
  low = half_tenth * max(2 * loss.units - 1, 0)
  high = half_tenth * (2 * loss.units + 1)
  expect low * low <= factor * factor * (p * p - r * r) <= high * high
}
