// A survey as a whole. Each of its other subjects has a file in tests/.

import system { FakeDisk }
import ./src/disks { EventfulDisk }
import ./tests/helpers {
  brief, names_and_labels, one_of_each, record, record_one_of_each, save_sheet, sheet_at, surveyed,
}

with Fs, Disk, FileInfo, FileControl = FakeDisk.new()

test "each trap is labeled, in the sheet's order" {
  record_one_of_each()
  expect names_and_labels(surveyed(brief)) == one_of_each
}

test "each report has its own trap's evidence, under the caller's settings" {
  record("A", "#.#.#", 169, 100)
  record("B", "####", 183, 150)
  Fs.write_file("sheet.csv", "trap,pressure_barg\nB,10\nA,7\n")
  found = survey("day", "sheet.csv", Settings { ..brief, min_stretch: 1.1 })
  expect found.map(report => (report.trap, report.pressure, report.saturation))
    == [("B", 10, 184.1), ("A", 7, 170.5)]
  expect found.map(report => report.temperatures?.downstream) == [150, 100]
  expect found.map(report => (report.duty?.length, report.duty?.pattern))
    == [(4, :continuous), (5, :irregular)]
}

test "a survey with no folder or no usable sheet fails" {
  record_one_of_each()
  expect survey("night", "day/sheet.csv", brief) fails :folder_unreadable(_)
  expect survey("day", "other.csv", brief) fails :sheet_unreadable(_)
  expect survey("day", "day/A.csv", brief) fails :bad_sheet(:missing_column("trap"))
}

test "a survey that's out of time says so, and blames no trap" {
  record_one_of_each()
  expect tasks.limit_waits(0s, () => surveyed(brief)) fails :canceled
}

test "a survey that runs out of time at any read of a trap's files says so, and blames no trap" {
  record("A", "#", 169, 165)
  record("B", ".", 40, 25)
  save_sheet(sheet_at(7, ["A", "B"]))
  expect surveyed(brief).size == 2

  with Disk = EventfulDisk { event: :delay(1m), turn: each(1..=Disk.read_at_yielding.calls.size) } {
    expect tasks.limit_waits(10s, () => surveyed(brief)) fails :canceled
  }
}

test "whatever the disk does, a trap gets its own label or is unreadable for that reason" {
  record_one_of_each()
  simulate(() => {
    found = surveyed(brief) catch e {
      expect e is not :bad_sheet(_)
      return
    }

    expect found.map(report => report.trap) == ["D", "C", "B", "A"]
    for at, report in found {
      expect "{report.trap} {report.label}" == one_of_each[at]
        or report.label is :unreadable(:recording_file(:failed(_)) | :log_file(:failed(_)))
    }
  })
}
