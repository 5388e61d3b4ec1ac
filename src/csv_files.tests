table Separator | mark: Str {
  comma         | ","
  semicolon     | ";"
  tab           | "\t"
  bar           | "|"
}

table LineEnd | mark: Str {
  lf          | "\n"
  crlf        | "\r\n"
  cr          | "\r"
}

// A row's cells, as text and as numbers, for the columns "name" and "size" and then any others.
data Cells { line: Int, cells: List<Text>, numbers: List<F64?> }

fn rows_in(text: Str, optional: [Str] = []) -> List<Cells> {
  required: List<Str> = ["name", "size"]
  columns = required + optional
  rows(text, required, optional, row => Cells {
    line: row.line,
    cells: columns.map(name => "{row.cell(name)}"),
    numbers: columns.map(name => row.number(name)),
  })
}

// The number in a sheet's only row.
fn number_in(text: Str) -> F64? {
  [row] = rows_in(text) else panic("the sheet has one row")
  row.numbers[1]
}

test "every row reads back in order, with its line, however the sheet is written" (
  written: List<(u8, i16, Bool)>,
  separator: Separator,
  line_end: LineEnd,
  uses_decimal_comma: Bool,
) {
  between = separator.mark
  end = line_end.mark
  point = if uses_decimal_comma and separator != :comma { "," } else { "." }
  var text = "Size{between}note{between} NAME{end}", line = 1
  var expected = List<(Int, Text, F64?)>()
  for (name, whole, follows_blank_row) in written {
    if follows_blank_row {
      text.add(" {between}{between} {end}")
      line += 1
    }

    text.add("{whole}{point}0{between}\"a{between}b\"{between} T{name} {end}")
    line += 1
    expected.push((line, "T{name}", F64(whole)))
  }

  expect rows_in(text).map(row => (row.line, row.cells[0], row.numbers[1])) == expected
}

test "every row reads back with its line, whatever mix of line endings is around it and inside it" (
  written: List<(LineEnd, LineEnd?)>,
  last_end: LineEnd?,
  separator: Separator,
) {
  between = separator.mark
  var text = "name{between}size", line = 1
  var expected = List<(Int, List<Text>)>()
  for at, (end, inner_break) in written {
    line += 1
    if inner_break is some(inner) {
      text.add("{end.mark}\"T{inner.mark}{at}\"{between}{at}")
      expected.push((line, ["T\n{at}", "{at}"]))
      line += 1
    } else {
      text.add("{end.mark}T{at}{between}{at}")
      expected.push((line, ["T{at}", "{at}"]))
    }
  }

  text.add(last_end?.mark else "")
  expect rows_in(text).map(row => (row.line, row.cells)) == expected
}

type Note = first | middle | last

// Two ditto marks on one row can't be told from a quoted cell that holds the separator.
test "whichever rows have a ditto mark, none gets another's number" (
  dittos: List<Note?>,
  separator: Separator,
  line_end: LineEnd,
) {
  var lines: List<Text> = [["area", "name", "type", "size", "note"].join(separator.mark)]
  for at, ditto in dittos {
    notes = Note.all.map(note => if ditto == note { "\"" } else { "x" })
    lines.push([notes[0], "T{at}", notes[1], "{at}", notes[2]].join(separator.mark))
  }

  found = rows_in(lines.join(line_end.mark)) catch fault {
    expect fault is :bad_line(_) and dittos.any(ditto => ditto is not none)
    return
  }

  // Marks that end one row and begin the next only quote a line break, which is allowed. The row
  // that they make is too long to have a number.
  var expected = List<(Text, F64?)>()
  for at, ditto in dittos {
    if ditto == :first and expected.size > 0 and dittos[at - 1] == :last {
      expected[expected.size - 1].1 = none
    } else {
      expected.push(("T{at}", F64(at)))
    }
  }

  expect found.map(row => (row.cells[0], row.numbers[1])) == expected
}

test "ditto marks that only quote a line break, or only separators, are read as a quoted cell" {
  found = rows_in("area,name,size,note\nx,T1,7,\"\n\",T2,2,x")
  expect found.map(row => (row.cells[0], row.numbers[1])) == [("T1", none)]
  expect number_in("name,type,make,size,age\nT1,\",\",7,3") == 3.0
}

test "a quoted cell is refused, at its row's first line, if it has a line break and the separator" {
  between = each(Separator.all).mark
  inside = each(Separator.all).mark
  end = each(LineEnd.all).mark
  cell = each("\"{inside}{end}\"", "\"a{end}b{end}c{inside}\"")
  header = "name{between}size{between}"
  (text, line) = each(
    ("{end}{header}{cell}{end}T1{between}7", 2),
    ("{header}{end}{cell}{end}T1{between}7", 2),
    ("{header}{end}T1{between}7{end}T2{between}7{between}{cell}", 3),
    ("{header}{end}\"T{end}1\"{between}7{between}{between}{cell}{end}", 2),
  )
  if inside == between {
    expect rows_in(text) fails :bad_line(at) and at == line
  } else {
    expect rows_in(text) succeeds
  }
}

test "a row reads the same, whatever separators the rows above it have or lack" (
  others: List<List<Separator>>,
  separator: Separator,
) {
  between = separator.mark
  var text = "name{between}size\n"
  for marks in others {
    text.add("x{marks.map(other => "{other.mark}x").join("")}\n")
  }

  found = rows_in("{text}T1{between}7\n")
  expect found.size == others.size + 1
  expect found[others.size].cells == ["T1", "7"]
}

test "the header may be quoted, follow blank rows, and have other separators in its names" {
  expect number_in(`"name";"size"` + "\nT1;7") == 7.0
  expect number_in(";;\nname;size;area, floor, room, bay\nT1;7") == 7.0
  expect rows_in("name;weight\nT1;7") fails :missing_column("size")
}

test "a decimal comma is only read where commas don't separate the cells" {
  between = each(";", "\t", "|")
  expect number_in("name{between}size\nT1{between}7,5") == 7.5
  expect number_in("name,size\nT1,\"1,250\"") is none
}

test "a cell past the header's last spoils the row's numbers, unless it's only padding" {
  expect number_in("name,size\nT1,7,5") is none
  expect number_in("name,size\nT1,7, ,") == 7.0
  expect number_in("name,size,note\nT1,7,{each("", "rusty")},") == 7.0
  expect number_in("name,size,note\nT1,7,old,rusty") is none
}

test "a number has to be finite" {
  expect number_in("name,size\nT1,{each("inf", "-inf", "NaN", "1e999")}") is none
}

test "whichever cell a stray separator splits, a number is never taken from the wrong cell" {
  between = each(",", ";")
  notes = each(0..=3)
  var columns = List.filled_by(notes, i => ("note {i}", each("", "3", "east")))
  columns.insert(each(0..=notes), ("name", "T1"))
  columns.insert(each(0..=notes + 1), ("size", "7"))
  header = columns.map(column => column.0).join(between)
  var cells = columns.map(column => "{column.1}")
  expect number_in("{header}\n{cells.join(between)}") == 7.0

  split = each(0..cells.size)
  cells[split].add("{between}5")
  number = number_in("{header}\n{cells.join(between)}")
  expect number is none or (number == 7.0 and columns[split].0 != "size")
}

fn with_optional(text: Str) -> List<Cells> { rows_in(text, ["age", "make"]) }

test "an optional column is read wherever it is, and is blank if it's absent" {
  expect with_optional(" MAKE ;name;size\n x ;T1;7")[0].cells == ["T1", "7", "", "x"]
  expect with_optional("name,size,make,age\nT1,7,x")[0].cells == ["T1", "7", "", "x"]
  expect with_optional("name,size\nT1,7,x,y")[0].cells == ["T1", "7", "", ""]
}

test "an optional column can't be repeated" {
  expect with_optional("name,age,size,Age\nT1,3,7,3") fails :repeated_column("age")
}

test "a number that's split into an optional column isn't read as two" {
  expect with_optional("name,size,age\nT1,7,5,")[0].numbers[each(1, 2)] is none
  expect with_optional("name,age,size,make\nT1,5,7,x,")[0].numbers[1] == 7.0
}
