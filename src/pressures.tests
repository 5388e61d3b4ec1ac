fn sheet_of(pairs: [(Text, Entry)]) -> Map<Text, Entry> { Map.of_pairs(pairs) }

test "columns are found by name, and traps keep the sheet's order" {
  entries =
    parse("\u{feff}Area, Pressure_barg ,TRAP\r\n\"Mill, east\",7,T2\r\n,,\r\nx, 0.5 , T1\r\n")
  expect entries == sheet_of([("T2", :known(7)), ("T1", :known(0.5))])
  expect entries.keys() == ["T2", "T1"]
}

test "a sheet with semicolons may have decimal commas" {
  expect parse("trap;pressure_barg\nT1;7,5\nT2;6.894757")
    == sheet_of([("T1", :known(7.5)), ("T2", :known(6.895))])
}

test "a note that isn't UTF-8 does no harm" {
  expect parse(concat(["trap,pressure_barg,note\nT1,7,20 ", [0xb0], "C"]))
    == sheet_of([("T1", :known(7))])
}

test "a bad pressure spoils only its own trap" {
  row = each("T1", "T1,", "T1,high", "T1,NaN", "T1,1e300", "T1,-1.1", "T1,220", "T1,7,5")
  expect parse("trap,pressure_barg\n{row}\nT2,7")
    == sheet_of([("T1", :unknown(:bad_pressure(2))), ("T2", :known(7))])
}

test "a trap may be listed twice only with one pressure" {
  expect parse("trap,pressure_barg\nT1,7\nT2,7\nT1,7.0\nT2,8\nT2,7")
    == sheet_of([("T1", :known(7)), ("T2", :unknown(:conflicting(5)))])
}

test "a trap that's listed twice keeps its first place" {
  expect parse("trap,pressure_barg\nT2,7\nT1,7\nT2,{each("7", "8", "high")}").keys() == ["T2", "T1"]
}

test "a pressure is rounded to the nearest 0.001 bar, and then has to be in range" {
  (cell, bar): (Str, LinePressure) =
    each(("7.0005", 7), ("7.0015", 7.002), ("-1.0074", -1.007), ("219.6264", 219.626))
  expect parse("trap,pressure_barg\nT1,{cell}") == sheet_of([("T1", :known(bar))])
}

test "a sheet that can't be trusted is refused" {
  expect parse("") fails :missing_column("trap")
  expect parse("trap,pressure_psig\nT1,100") fails :missing_column("pressure_barg")
  expect parse("trap,pressure_barg,Trap\nT1,7,T2") fails :repeated_column("trap")
  expect parse("trap,pressure_barg\nT1,7\n,7") fails :bad_line(3)
  expect parse("trap,pressure_barg\n\"T1,7\nT2,7") fails :bad_line(2)
}

test "an inch mark in a cell is plain text" {
  expect parse("trap,size,pressure_barg\nT1,3/4\",7") == sheet_of([("T1", :known(7))])
}
