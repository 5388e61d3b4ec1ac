fn sheet_of(pairs: [(Text, Pressure)]) -> Map<Text, Entry> {
  Map.of(pairs, ((trap, pressure)) => (trap, Entry { pressure }))
}

test "columns are found by name, and traps keep the sheet's order" {
  entries =
    parse("\u{feff}Area, Pressure_barg ,TRAP\r\n\"Mill, east\",7,T2\r\n,,\r\nx, 0.5 , T1\r\n")
  expect entries == sheet_of([("T2", :known(7)), ("T1", :known(0.5))])
  expect entries.keys() == ["T2", "T1"]
}

test "a sheet with semicolons may have decimal commas" {
  expect parse("trap;pressure_barg\nT1;7,5\nT2;6.894757")
    == sheet_of([("T1", :known(7.5)), ("T2", :known(6.895))])
}

test "a note that isn't UTF-8 does no harm" {
  expect parse(concat(["trap,pressure_barg,note\nT1,7,20 ", [0xb0], "C"]))
    == sheet_of([("T1", :known(7))])
}

test "a bad pressure spoils only its own trap" {
  row = each("T1", "T1,", "T1,high", "T1,NaN", "T1,1e300", "T1,-1.1", "T1,220", "T1,7,5")
  expect parse("trap,pressure_barg\n{row}\nT2,7")
    == sheet_of([("T1", :unknown(:bad_pressure(2))), ("T2", :known(7))])
}

test "a trap may be listed twice only with one pressure" {
  expect parse("trap,pressure_barg\nT1,7\nT2,7\nT1,7.0\nT2,8\nT2,7")
    == sheet_of([("T1", :known(7)), ("T2", :unknown(:conflicting(5)))])
}

test "a trap that's listed twice keeps its first place" {
  expect parse("trap,pressure_barg\nT2,7\nT1,7\nT2,{each("7", "8", "high")}").keys() == ["T2", "T1"]
}

test "a pressure is rounded to the nearest 0.001 bar, and then has to be in range" {
  (cell, bar): (Str, LinePressure) =
    each(("7.0005", 7), ("7.0015", 7.002), ("-1.0074", -1.007), ("219.6264", 219.626))
  expect parse("trap,pressure_barg\nT1,{cell}") == sheet_of([("T1", :known(bar))])
}

test "a sheet that can't be trusted is refused" {
  expect parse("") fails :missing_column("trap")
  expect parse("trap,pressure_psig\nT1,100") fails :missing_column("pressure_barg")
  expect parse("trap,pressure_barg,Trap\nT1,7,T2") fails :repeated_column("trap")
  expect parse("trap,pressure_barg\nT1,7\n,7") fails :bad_line(3)
  expect parse("trap,pressure_barg\n\"T1,7\nT2,7") fails :bad_line(2)
}

test "an inch mark in a cell is plain text" {
  expect parse("trap,size,pressure_barg\nT1,3/4\",7") == sheet_of([("T1", :known(7))])
}

// The entry of a trap that has a row at 7 bar with each of these details.
fn entry_with(rows: [Str]) -> Entry {
  header = "trap;pressure_barg;trap_type;in_service;return_barg;orifice_mm\n"
  parse(header + rows.map(row => "T1;7;{row}\n").join(""))["T1"]
}

test "details may be in any case, and are rounded before they're checked or compared" {
  (row, expected) = each(
    (";;;", Details {}),
    (
      "Disc;YES;0;3",
      Details { trap_type: :disc, in_service: true, return_pressure: 0, orifice: 3 },
    ),
    (" BUCKET ;No", Details { trap_type: :bucket, in_service: false }),
    ("float;;-1,0074;0,051", Details { trap_type: :float, return_pressure: -1.007, orifice: 0.1 }),
    ("thermoStatic;;2.0015", Details { trap_type: :thermostatic, return_pressure: 2.002 }),
    (";;219.6264;50.05", Details { return_pressure: 219.626, orifice: 50 }),
  )
  expect entry_with([row]) == Entry { pressure: :known(7), details: expected }
  expect entry_with([row, row.upper_ascii()]) == entry_with([row])
  expect entry_with([";;2;3", ";;2.0004;3.04"]).fault is none
}

test "a bad detail is named by its column and line, and isn't given" {
  (row, column) = each(
    ("{each("flaot", "float trap", "1")};;;", details.Column.trap_type),
    (";{each("y", "true", "0")};;", details.Column.in_service),
    (";;{each("low", "NaN", "-1.008", "219.627")};", details.Column.return_barg),
    (";;;{each("0", "0.05", "50.06", "-3", "3mm", "1e300")}", details.Column.orifice_mm),
  )
  expect entry_with([row]) == Entry { pressure: :known(7), fault: :bad_cell(column, 2) }
  expect entry_with([";;;", row]) == Entry { pressure: :known(7), fault: :bad_cell(column, 3) }
}

test "rows that differ in a detail, even by a blank, lose just that detail" {
  row = "disc;no;2;3"
  all = entry_with([row]).details
  (other, column, kept) = each(
    ("{each("float", "")};no;2;3", details.Column.trap_type, Details { ..all, trap_type: none }),
    ("disc;{each("yes", "")};2;3", details.Column.in_service, Details { ..all, in_service: none }),
    (
      "disc;no;{each("0", "")};3",
      details.Column.return_barg,
      Details { ..all, return_pressure: none },
    ),
    ("disc;no;2;{each("3.1", "")}", details.Column.orifice_mm, Details { ..all, orifice: none }),
  )
  expected = Entry { pressure: :known(7), details: kept, fault: :conflicting(column, 3) }
  expect entry_with([row, other, row]) == expected
  expect entry_with([other, row, row]) == expected
}

test "of several faults, the first line's first is named" {
  expect entry_with(["disc;;;0", "flaot;;;"]).fault == :bad_cell(:orifice_mm, 2)
  expect entry_with(["disc;yes;;", "disc;no;low;0"]).fault == :conflicting(:in_service, 3)
}

test "a detail's column can't be repeated" {
  name = each(details.Column.all).name
  expect parse("trap,{name},pressure_barg,{name}\nT1,,7,") fails :repeated_column(it) and it == name
}
