// How a trap's details change its label.

import system { FakeDisk }
import /src/labels { Label }
import /src/readings
import /src/recorder
import /src/repairs { Repair, RepairList }
import /src/settings { Settings }
import /src/steam { Degrees }
import /traps { repair_list }
import ./helpers {
  brief, continuous, log_of, record, report_with, save_files, silent, survey_of, three_gaps, usual,
}

with Fs, Disk, FileInfo, FileControl = FakeDisk.new()

test "a bad or conflicting detail makes just its trap unreadable" {
  for trap in ["T1", "T2", "T3", "T4"] { record(trap, continuous, 168, 165) }
  sheet = """
    trap,pressure_barg,trap_type,orifice_mm,in_service
    T1,7,flaot,3,
    T2,7,disc,0.04,
    T3,7,disc,3,no
    T3,7,disc,3,
    T4,7,DISC,3,
    T4,7,disc,3.04,
    """
  found = survey_of(sheet)
  expect found.map(report => "{report.label}") == [
    "unreadable: the trap_type on line 2 isn't disc, bucket, float or thermostatic",
    "unreadable: the orifice_mm on line 3 isn't a number from 0.1 to 50 mm",
    "unreadable: the in_service on line 5 differs from an earlier line's",
    "blowing through",
  ]

  expect repair_list(found) == RepairList {
    repairs: [Repair { trap: "T4", label: :blowing_through, loss: 17.8 }],
    total_loss: 17.8,
    unestimated_count: 0,
    unreadable_count: 3,
  }
}

test "a trap that's valved off isn't plugged, and keeps its evidence" {
  record("A", silent, 20, 20)
  found = report_with("in_service", "7,NO")
  expect "{found.label}" == "unreadable: it's out of service"
  expect found.duty?.pattern == :silent and found.temperatures == readings.constant(20, 20)
  expect report_with("in_service", each("7,yes", "7,")).label == :plugged
}

test "a trap is out of service whatever else is wrong or missing" {
  cells = each(",no,,", "7,no,flaot,", "7,no,,8", "7,no,,,old,rusty", "7,no,disc,\nA,8,No,float,1")
  expect report_with("in_service,trap_type,return_barg", cells).label
    == :unreadable(:out_of_service)
}

test "a trap whose return pressure isn't below its line's can't drain, with or without files" {
  expect report_with("return_barg", "7,7").label == :unreadable(:cannot_drain)
  expect report_with("return_barg,orifice_mm", "7,7,0").label
    == :unreadable(:detail(:bad_cell(:orifice_mm, 2)))

  record("A", silent, 20, 20)
  found = report_with("return_barg", each("7,7", "7,6.9996", "7,8"))
  expect found.label == :unreadable(:cannot_drain)
  expect found.duty is not none and found.temperatures is not none
  expect report_with("return_barg", "7,6.999").label == :plugged
}

test "condensate in a return line under pressure isn't blow-through" {
  (downstream, expected): (Degrees, Label) = each(
    (163, :unreadable(:no_hotter_than_condensate)),
    (170, :unreadable(:no_hotter_than_condensate)),
    (170.1, :blowing_through),
    (150, :leaking),
  )
  record("A", continuous, 168, downstream)
  found = report_with("return_barg", "7,6")
  expect found.return_saturation == 165
  expect found.label == expected
}

test "a return line under vacuum doesn't lower the bar for blow-through" {
  (downstream, expected): (Degrees, Label) =
    each((105, :unreadable(:no_hotter_than_condensate)), (105.1, :blowing_through))
  record("A", continuous, 107, downstream)
  found = report_with("return_barg", "0.3,-0.5")
  expect found.return_saturation == 82
  expect found.label == expected
}

test "an unsteady trap that's no hotter than its return line's condensate keeps that reason" {
  save_files("A", recorder.sketched(continuous), log_of("0,168,150\n20,168,180"))
  expect report_with("return_barg", "7,").label == :unreadable(:not_steady)
  expect report_with("return_barg", "7,6").label == :unreadable(:no_hotter_than_condensate)
}

test "a float trap that drains without a pause isn't leaking, and any other is" {
  record("A", continuous, 168, 100)
  expect "{report_with("trap_type", "7,Float").label}"
    == "unreadable: a good float trap also drains without a pause"
  expect report_with("trap_type", "7,{each("disc", "bucket", "thermostatic", "")}").label
    == :leaking
}

test "a float trap can still blow through, be plugged or be unsteady" {
  record("A", silent, 20, 20)
  expect report_with("trap_type", "7,float").label == :plugged

  record("A", continuous, 168, 165)
  expect report_with("trap_type", "7,float").label == :blowing_through

  Fs.write_file("day/A.csv", log_of("0,168,90\n20,168,130"))
  expect report_with("trap_type", "7,float").label == :unreadable(:not_steady)
}

test "a quiet thermostatic trap is only plugged once it's colder than its subcooling explains" {
  (upstream, expected): (Degrees, Label) = each(
    (150, :unreadable(:silent_but_hot)),
    (130.5, :unreadable(:silent_but_hot)),
    (130.4, :plugged),
  )
  record("A", silent, upstream, 80)
  expect report_with("trap_type", "7,thermostatic").label == expected
  expect report_with("trap_type", "7,thermostatic", Settings { ..usual, subcooling: 0 }).label
    == :plugged
}

test "a thermostatic trap may cycle on subcooled condensate, but not blow through on it" {
  record("A", three_gaps, 150, 80)
  expect report_with("trap_type", "7,thermostatic").label == :cycling
  expect report_with("trap_type", "7,{each("disc", "bucket", "float", "")}").label
    == :unreadable(:cold_but_sounding)

  record("A", continuous, 150, 165)
  expect report_with("trap_type", "7,thermostatic").label == :unreadable(:sides_reversed)
}

table Cell | typed: Str     | serviced: Str | numbered: Str {
  blank    | ""             | ""            | ""
  first    | "float"        | "yes"         | "3"
  second   | "thermostatic" | "no"          | "6"
  third    | "disc"         | "YES"         | "7"
  split    | "disc"         | "yes"         | "1,5"
  bad      | "flaot"        | "maybe"       | "999"
}

type Sampled = cycling | leaking | blowing | plugged | subcooled

// The proof starts from the rows, and this from the sheet's text. A cell that's split in two makes
// its row longer than the header.
test "details never call for a repair that the sheet wouldn't without them, or on a shut trap" (
  rows: List<(Sampled, [Cell; 5])>,
) {
  record("cycling", "#.#.#", 150, 80)
  record("leaking", "#####", 168, 100)
  record("blowing", "#####", 168, 165)
  record("plugged", ".....", 20, 20)
  record("subcooled", ".....", 150, 80)
  var lines = ""
  for (trap, [line, kind, service, back, bore]) in rows {
    lines.add("{trap.name},{if line == :split { "7,5" } else { "7" }},")
    lines.add("{kind.typed},{service.serviced},{back.numbered},{bore.numbered}\n")
  }

  plain = survey_of("trap,pressure_barg,a,b,c,d\n{lines}", brief)
    .map(report => (report.trap, report.label))
  full = survey_of("trap,pressure_barg,trap_type,in_service,return_barg,orifice_mm\n{lines}", brief)
  for repair in repair_list(full).repairs {
    expect plain.has((repair.trap, repair.label))
    expect not rows.any(row => row.0.name == repair.trap and row.1[2].serviced == "no")
  }
}
