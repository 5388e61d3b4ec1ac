// The repair list of a survey's reports.

import system { FakeDisk }
import /src/labels { Label }
import /src/losses { Loss }
import /src/repairs { Repair, RepairList }
import /src/steam { Degrees }
import /traps { repair_list }
import ./helpers {
  continuous, record, report_with, save_sheet, sheet_at, silent, survey_of, surveyed, three_gaps,
}

with Fs, Disk, FileInfo, FileControl = FakeDisk.new()

test "a trap's loss is from its own line, return and orifice" {
  (upstream, downstream, cells, label, loss): (Degrees, Degrees, Str, Label, Loss?) = each(
    (168, 165, "7,,3", :blowing_through, 17.8),
    (168, 165, "7,2,3", :blowing_through, 17.8),
    (168, 165, "7,5,3", :blowing_through, 13.6),
    (168, 100, "7,,3", :leaking, 4.5),
    (90, 40, "-0.3,,3", :leaking, none),
  )
  record("A", continuous, upstream, downstream)
  expect repair_list([report_with("return_barg,orifice_mm", cells)]).repairs
    == [Repair { trap: "A", label, loss }]
}

test "plugged traps are listed first, then the largest losses, and then the rest" {
  for trap in ["A", "B", "G"] { record(trap, continuous, 168, 100) }
  for trap in ["E", "H"] { record(trap, silent, 20, 20) }
  record("C", three_gaps, 168, 100)
  for trap in ["D", "F"] { record(trap, continuous, 168, 165) }
  lines = [
    "trap,pressure_barg,orifice_mm,in_service",
    "A,7,,", "B,7,6,", "C,7,,", "D,7,3,", "E,7,3,", "F,7,,", "G,7,8,", "H,7,,no", "I,7,,",
  ]
  listed = repair_list(survey_of(lines.join("\n")))
  expect listed.repairs.map(repair => (repair.trap, repair.label, repair.loss)) == [
    ("E", :plugged, none),
    ("G", :leaking, 31.6),
    ("B", :leaking, 17.8),
    ("D", :blowing_through, 17.8),
    ("F", :blowing_through, none),
    ("A", :leaking, none),
  ]
  expect (listed.total_loss, listed.unestimated_count, listed.unreadable_count) == (67.2, 2, 1)
}

test "a survey whose traps are all cycling has nothing to repair" {
  for trap in ["A", "B"] { record(trap, three_gaps, 168, 100) }
  save_sheet(sheet_at(7, ["A", "B"]))
  expect repair_list(surveyed())
    == RepairList { repairs: [], total_loss: 0, unestimated_count: 0, unreadable_count: 0 }
}
