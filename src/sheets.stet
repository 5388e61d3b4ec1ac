// Reads the sheet, which gives each trap its line pressure and its details.

import ./csv_files { Row, SheetFault }
import ./details { Column, DetailFault, Details }
import ./steam { LinePressure }

// Why a trap has no pressure. A number is a line of the sheet, counted from 1.
pub type PressureFault = not_listed | bad_pressure(Int) | conflicting(Int)

pub PressureFault is Shown {
  fn text(self) -> Text {
    match self {
      :not_listed => "isn't on the sheet"
      :bad_pressure(line) => "on line {line} isn't a number from -1.007 to 219.626 bar"
      :conflicting(line) => "on line {line} differs from an earlier line's"
    }
  }
}

pub type Pressure = known(LinePressure) | unknown(PressureFault)

// What the sheet says of one trap. `fault` is the first in its details.
pub data Entry { pressure: Pressure, details: Details = Details {}, fault: DetailFault? = none }

// What one row of the sheet says. A pressure or a detail is none if its cell is blank or bad.
data SheetRow {
  line: Int,
  trap: Text,
  pressure: LinePressure?,
  details: Details,
  // The details' columns whose cells aren't blank.
  filled: List<Column>,
  // Whether it has the names of the columns that a sheet must have.
  is_header: Bool,
}

const required_columns: [Str; 2] = ["trap", "pressure_barg"]

fn rows_of(bytes: [u8]) -> List<SheetRow> fails SheetFault {
  optional_columns = Column.all.map(column => column.name)
  csv_files.rows(bytes, required_columns, optional_columns, row => sheet_row(row))
}

fn sheet_row(row: Row) -> SheetRow {
  // **Rule 6.** A detail's cell is only taken to be blank if it is, so a bad one is always seen.
  claim result.line == row.line and result.trap == row.cell("trap")
  claim every column: Column {
    result.filled.has(column) == (row.cell(column.name).size > 0)
  }

  SheetRow {
    line: row.line,
    trap: row.cell("trap"),
    pressure: pressure_in(row),
    details: details.given_in(row),
    filled: Column.all.filter(column => not row.cell(column.name).is_empty()),
    is_header: row.has_names(required_columns),
  }
}

fn pressure_in(row: Row) -> LinePressure? { steam.line_pressure(try row.number("pressure_barg")) }

// Returns each trap's entry, in the sheet's order. A bad pressure or detail only spoils its own
// trap.
pub fn parse(bytes: [u8]) -> Map<Text, Entry> fails SheetFault {
  claim if rows_of(bytes) returns rows {
    fails == rows.any(row => row.is_header or row.trap.is_empty())
      and if succeeds { are_entries_of(result, rows) }
  } else {
    fails
  }

  var entries = Map<Text, Entry>()
  rows = rows_of(bytes)
  for at, row in rows {
    invariant are_entries_of(entries, rows[..at])

    // The rows under it may have their columns in another order.
    if row.is_header { fail :second_header(row.line) }

    trap = row.trap

    // Skipping this row could drop a trap from the survey, and no report could name it.
    if trap.is_empty() { fail :bad_line(row.line) }

    prove every other, entry in entries {
      other == trap or is_entry_of(entry, other, rows[..at + 1])
    } by {
      skip_row(entry, other, rows, at)
    }

    proof own_row(entries.get(trap), rows, at)
    entries[trap] = with_row(entries.get(trap), row)
  }

  entries
}

// `earlier` is what the trap's earlier rows gave, if it has any.
fn with_row(earlier: Entry?, row: SheetRow) -> Entry {
  pressure: Pressure = match (earlier?.pressure, row.pressure) {
    (some(:unknown(fault)), _) => :unknown(fault)
    (_, none) => :unknown(:bad_pressure(row.line))
    (some(:known(first)), some(bar)) if first != bar => :unknown(:conflicting(row.line))
    (_, some(bar)) => :known(bar)
  }

  agreed = earlier?.details else row.details
  Entry {
    pressure,
    details: agreed.shared_with(row.details),
    fault: earlier?.fault else fault_in(row, agreed),
  }
}

// Returns the row's first cell that's bad, or that differs from what the trap's first row gave.
fn fault_in(row: SheetRow, first: Details) -> DetailFault? {
  claim match result {
    none => row.details == first and every column: Column { not is_bad(row, column) }
    some(:bad_cell(column, line)) => line == row.line and is_bad(row, column)
    some(:conflicting(column, line)) =>
      line == row.line and row.details.value(column) != first.value(column)
  }

  for column in Column.all {
    if row.details.value(column) is none and row.filled.has(column) {
      return :bad_cell(column, row.line)
    }

    if row.details.value(column) != first.value(column) { return :conflicting(column, row.line) }
  }

  none
}

// **Rules 6 and 7.** Every row's trap has an entry, which is from its own rows, and no other does.
spec fn are_entries_of(entries: Map<Text, Entry>, rows: [SheetRow]) -> Bool {
  (every row in rows { entries.has(row.trap) })
    and every trap, entry in entries { is_entry_of(entry, trap, rows) }
}

spec fn is_entry_of(entry: Entry, trap: Str, rows: [SheetRow]) -> Bool {
  opaque

  (any row in rows { row.trap == trap })
    and is_pressure_of(entry.pressure, trap, rows)
    and are_details_of(entry.details, trap, rows)
    and is_fault_of(entry.fault, entry.details, trap, rows)
}

// A trap has a pressure exactly when all of its rows give that same pressure.
spec fn is_pressure_of(pressure: Pressure, trap: Str, rows: [SheetRow]) -> Bool {
  match pressure {
    :known(bar) => every row in rows { row.trap != trap or row.pressure == bar }
    :unknown(:bad_pressure(line)) => any row in rows {
      row.trap == trap and row.line == line and row.pressure is none
    }
    :unknown(:conflicting(line)) => any row in rows {
      row.trap == trap
        and row.line == line
        and any other in rows { other.trap == trap and other.pressure != row.pressure }
    }
    :unknown(:not_listed) => false
  }
}

// **Rules 6 and 13.** A trap has a detail exactly when all of its rows give that same value.
spec fn are_details_of(found: Details, trap: Str, rows: [SheetRow]) -> Bool {
  every column: Column {
    if found.value(column) is some(value) {
      every row in rows { row.trap != trap or row.details.value(column) == value }
    } else {
      any row in rows {
        row.trap == trap
          and (row.details.value(column) is none or is_contradicted(row, column, rows))
      }
    }
  }
}

// **Rule 6.** A trap has no fault exactly when none of its cells is bad and its rows agree. A fault
// is true of the column and line that it names.
spec fn is_fault_of(fault: DetailFault?, found: Details, trap: Str, rows: [SheetRow]) -> Bool {
  match fault {
    none => every row in rows {
      row.trap != trap
        or (row.details == found and every column: Column { not is_bad(row, column) })
    }
    some(:bad_cell(column, line)) => any row in rows {
      row.trap == trap and row.line == line and is_bad(row, column)
    }
    some(:conflicting(column, line)) => any row in rows {
      row.trap == trap and row.line == line and is_contradicted(row, column, rows)
    }
  }
}

spec fn is_bad(row: SheetRow, column: Column) -> Bool {
  row.filled.has(column) and row.details.value(column) is none
}

spec fn is_contradicted(row: SheetRow, column: Column, rows: [SheetRow]) -> Bool {
  any other in rows {
    other.trap == row.trap and other.details.value(column) != row.details.value(column)
  }
}

// A row of another trap's changes nothing.
proof fn skip_row(entry: Entry, trap: Str, rows: [SheetRow], at: Size) {
  require at < rows.size
  require is_entry_of(entry, trap, rows[..at])

  claim rows[at].trap == trap or is_entry_of(entry, trap, rows[..at + 1])
}

// A row of the trap's own keeps what its rows share, and the first fault.
proof fn own_row(earlier: Entry?, rows: [SheetRow], at: Size) {
  require at < rows.size
  require match earlier {
    some(entry) => is_entry_of(entry, rows[at].trap, rows[..at])
    none => every row in rows[..at] { row.trap != rows[at].trap }
  }

  claim is_entry_of(with_row(earlier, rows[at]), rows[at].trap, rows[..at + 1])
}
