import ./details { Details, Orifice }

table Finding | label: Label {
  cycling     | :cycling
  leaking     | :leaking
  blowing     | :blowing_through
  plugged     | :plugged
  valved_off  | :unreadable(:out_of_service)
  unsteady    | :unreadable(:not_steady)
}

// At 7 bar, a leak through 6 mm ties with blow-through through 3 mm, and one through 0.1 mm is 0.0.
table Bore | mm: Orifice? {
  unknown  | none
  tiny     | 0.1
  small    | 3
  large    | 6
}

fn reports_of(traps: [(Finding, Bore)]) -> List<Report> {
  List.filled_by(traps.size, at => Report {
    trap: "T{at}",
    label: traps[at].0.label,
    pressure: 7,
    details: Details { orifice: traps[at].1.mm },
  })
}

// Picks the traps out a group at a time, as README.md words it, with no sort.
fn names_by_hand(found: [Report]) -> List<Text> {
  var picked = found.filter(report => report.label == :plugged)
  var estimated = found.filter(report => losses.estimate(report) is not none)
  while estimated.filter_map(report => losses.estimate(report)).max() is some(largest) {
    picked += estimated.filter(report => losses.estimate(report) == largest)
    estimated.retain(report => losses.estimate(report) != largest)
  }

  for label in [Label.blowing_through, Label.leaking] {
    picked += found.filter(report => report.label == label and losses.estimate(report) is none)
  }

  picked.map(report => report.trap)
}

test "the list is the one that a crew would make by hand" (traps: List<(Finding, Bore)>) {
  found = reports_of(traps)
  listed = list(found)
  expect listed.repairs.map(repair => repair.trap) == names_by_hand(found)
  expect listed.total_loss == found.filter_map(report => losses.estimate(report)).sum()
  expect listed.unestimated_count == traps.count(trap => trap is (:leaking | :blowing, :unknown))
  expect listed.unreadable_count == traps.count(trap => trap.0 == :unsteady)
}

test "ties keep the reports' order in a long list" {
  found = reports_of(List.filled_by(600, at => (Finding.all[at % 6], Bore.all[at / 7 % 4])))
  expect list(found).repairs.map(repair => repair.trap) == names_by_hand(found)
}

test "a loss that rounds to nothing is still an estimate" {
  listed = list(reports_of([(:blowing, :unknown), (:leaking, :tiny)]))
  expect listed.repairs.map(repair => (repair.trap, repair.loss)) == [("T1", 0), ("T0", none)]
  expect listed.unestimated_count == 1
}
