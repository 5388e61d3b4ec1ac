// Reads what the sheet says of a trap, beside its line's pressure.

import ./csv_files { Row }
import ./steam { LinePressure }

pub type TrapType = disc | bucket | float | thermostatic

// A length in mm, to a tenth.
pub type Millimeters = Decimal(1)

// The diameter of a trap's orifice.
pub type Orifice = Millimeters where 0.1 <= it <= 50

// What the sheet's optional columns give for a trap. A detail is none unless all of the trap's rows
// give the same usable value.
pub data Details {
  trap_type: TrapType? = none,
  in_service: Bool? = none,
  // The return line's pressure, in bar gauge.
  return_pressure: LinePressure? = none,
  orifice: Orifice? = none,
}

// One of the sheet's optional columns.
pub type Column = trap_type | in_service | return_barg | orifice_mm

// What's wrong with a trap's details. A number is a line of the sheet, counted from 1.
pub type DetailFault = bad_cell(Column, Int) | conflicting(Column, Int)

pub TrapType is Shown {
  fn text(self) -> Text { @name }
}

pub DetailFault is Shown {
  fn text(self) -> Text {
    match self {
      :bad_cell(column, line) => "{column.name} on line {line} isn't {allowed_in(column)}"
      :conflicting(column, line) => "{column.name} on line {line} differs from an earlier line's"
    }
  }
}

table allowed_in(column: Column) -> Str {
  :trap_type   => "disc, bucket, float or thermostatic"
  :in_service  => "yes or no"
  :return_barg => "a number from -1.007 to 219.626 bar"
  :orifice_mm  => "a number from 0.1 to 50 mm"
}

// A row has the trap's name and its pressure, and then a cell for each of these.
pub const columns: [Str; 4] = ["trap_type", "in_service", "return_barg", "orifice_mm"]

table cell_of(column: Column) -> Size {
  :trap_type   => 2
  :in_service  => 3
  :return_barg => 4
  :orifice_mm  => 5
}

// A cell that's blank or bad gives none.
pub fn given_in(row: Row) -> Details {
  require row.cells.size == 6

  Details {
    trap_type: TrapType.from_name(row.cells[cell_of(:trap_type)].lower_ascii()),
    in_service: yes_or_no(row.cells[cell_of(:in_service)].lower_ascii()),
    return_pressure: return_pressure_in(row),
    orifice: orifice_in(row),
  }
}

table yes_or_no(word: Str) -> Bool? {
  "yes" => true
  "no"  => false
  else  => none
}

fn return_pressure_in(row: Row) -> LinePressure? {
  require row.cells.size == 6

  steam.line_pressure(try row.number(cell_of(:return_barg)))
}

fn orifice_in(row: Row) -> Orifice? {
  require row.cells.size == 6

  Orifice.of(try Millimeters.from_float(try row.number(cell_of(:orifice_mm)), :half_even))
}

// Returns the details that both give alike.
pub fn Details.shared_with(self, other: Details) -> Details {
  claim every column: Column {
    result.value(column)
      == if @value(column) == other.value(column) { @value(column) } else { none }
  }

  Details {
    trap_type: if @trap_type == other.trap_type { @trap_type } else { none },
    in_service: if @in_service == other.in_service { @in_service } else { none },
    return_pressure: if @return_pressure == other.return_pressure {
      @return_pressure
    } else {
      none
    },
    orifice: if @orifice == other.orifice { @orifice } else { none },
  }
}

// Returns the row's first cell that's bad, or that differs from what the trap's first row gave.
pub fn fault_in(row: Row, first: Details) -> DetailFault? {
  require row.cells.size == 6

  claim match result {
    none => given_in(row) == first and every column: Column { not is_bad(row, column) }
    some(:bad_cell(column, line)) => line == row.line and is_bad(row, column)
    some(:conflicting(column, line)) =>
      line == row.line and given_in(row).value(column) != first.value(column)
  }

  given = given_in(row)
  for column in Column.all {
    if given.value(column) is none and not row.cells[cell_of(column)].is_empty() {
      return :bad_cell(column, row.line)
    }

    if given.value(column) != first.value(column) { return :conflicting(column, row.line) }
  }

  none
}

// A detail of any kind, so that the columns can be compared in one way.
type Value = trap_type(TrapType) | in_service(Bool) | bar(LinePressure) | mm(Orifice)

fn Details.value(self, column: Column) -> Value? {
  match column {
    :trap_type => :trap_type(try @trap_type)
    :in_service => :in_service(try @in_service)
    :return_barg => :bar(try @return_pressure)
    :orifice_mm => :mm(try @orifice)
  }
}

// **Rules 6 and 13.** A trap has a detail exactly when all of its rows give that same value.
pub spec fn are_details_of(found: Details, trap: Str, rows: [Row]) -> Bool {
  every column: Column {
    if found.value(column) is some(value) {
      every row in rows { row.cells[0] != trap or given_in(row).value(column) == value }
    } else {
      any row in rows {
        row.cells[0] == trap
          and (given_in(row).value(column) is none or is_contradicted(row, column, rows))
      }
    }
  }
}

// **Rule 6.** A trap has no fault exactly when none of its cells is bad and its rows agree. A fault
// is true of the column and line that it names.
pub spec fn is_fault_of(fault: DetailFault?, found: Details, trap: Str, rows: [Row]) -> Bool {
  match fault {
    none => every row in rows {
      row.cells[0] != trap
        or (given_in(row) == found and every column: Column { not is_bad(row, column) })
    }
    some(:bad_cell(column, line)) => any row in rows {
      row.cells[0] == trap and row.line == line and is_bad(row, column)
    }
    some(:conflicting(column, line)) => any row in rows {
      row.cells[0] == trap and row.line == line and is_contradicted(row, column, rows)
    }
  }
}

spec fn is_bad(row: Row, column: Column) -> Bool {
  row.cells[cell_of(column)].size > 0 and given_in(row).value(column) is none
}

spec fn is_contradicted(row: Row, column: Column, rows: [Row]) -> Bool {
  any other in rows {
    other.cells[0] == row.cells[0] and given_in(other).value(column) != given_in(row).value(column)
  }
}

// A row of another trap's changes nothing.
pub proof fn skip_row(found: Details, fault: DetailFault?, trap: Str, rows: [Row], at: Size) {
  require at < rows.size, every row in rows { row.cells.size == 6 }, rows[at].cells[0] != trap
  require are_details_of(found, trap, rows[..at]), is_fault_of(fault, found, trap, rows[..at])

  claim are_details_of(found, trap, rows[..at + 1])
  claim is_fault_of(fault, found, trap, rows[..at + 1])
}

// Another row of the trap's own keeps what they share, and the first fault.
pub proof fn later_row(found: Details, fault: DetailFault?, rows: [Row], at: Size) {
  require at < rows.size, every row in rows { row.cells.size == 6 }
  require any row in rows[..at] { row.cells[0] == rows[at].cells[0] }
  require are_details_of(found, rows[at].cells[0], rows[..at])
  require is_fault_of(fault, found, rows[at].cells[0], rows[..at])

  claim are_details_of(found.shared_with(given_in(rows[at])), rows[at].cells[0], rows[..at + 1])
  claim is_fault_of(
    fault else fault_in(rows[at], found),
    found.shared_with(given_in(rows[at])),
    rows[at].cells[0],
    rows[..at + 1],
  )
}
