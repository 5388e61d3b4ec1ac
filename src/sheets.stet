// Reads the sheet, which gives each trap its line pressure and its details.

import ./csv_files { Row, SheetFault }
import ./details { DetailFault, Details }
import ./steam { LinePressure }

// Why a trap has no pressure. A number is a line of the sheet, counted from 1.
pub type PressureFault = not_listed | bad_pressure(Int) | conflicting(Int)

pub PressureFault is Shown {
  fn text(self) -> Text {
    match self {
      :not_listed => "isn't on the sheet"
      :bad_pressure(line) => "on line {line} isn't a number from -1.007 to 219.626 bar"
      :conflicting(line) => "on line {line} differs from an earlier line's"
    }
  }
}

pub type Pressure = known(LinePressure) | unknown(PressureFault)

// What the sheet says of one trap. `fault` is the first in its details.
pub data Entry { pressure: Pressure, details: Details = Details {}, fault: DetailFault? = none }

// Returns each trap's entry, in the sheet's order. A bad pressure or detail only spoils its own
// trap.
pub fn parse(bytes: [u8]) -> Map<Text, Entry> fails SheetFault {
  claim if csv_files.rows(bytes, ["trap", "pressure_barg"], details.columns) returns rows {
    fails == rows.any(row => row.is_header or row.cells[0].is_empty())
      and if succeeds { are_entries_of(result, rows) }
  } else {
    fails
  }

  var entries = Map<Text, Entry>()
  rows = csv_files.rows(bytes, ["trap", "pressure_barg"], details.columns)
  for at, row in rows {
    invariant are_entries_of(entries, rows[..at])

    // The rows under it may have their columns in another order.
    if row.is_header { fail :second_header(row.line) }

    trap = row.cells[0]

    // Skipping this row could drop a trap from the survey, and no report could name it.
    if trap.is_empty() { fail :bad_line(row.line) }

    prove every other, entry in entries {
      other == trap or is_entry_of(entry, other, rows[..at + 1])
    } by {
      skip_row(entry, other, rows, at)
    }

    proof own_row(entries.get(trap), rows, at)
    entries[trap] = with_row(entries.get(trap), row)
  }

  entries
}

// `earlier` is what the trap's earlier rows gave, if it has any.
fn with_row(earlier: Entry?, row: Row) -> Entry {
  require row.cells.size == 6

  pressure: Pressure = match (earlier?.pressure, pressure_in(row)) {
    (some(:unknown(fault)), _) => :unknown(fault)
    (_, none) => :unknown(:bad_pressure(row.line))
    (some(:known(first)), some(bar)) if first != bar => :unknown(:conflicting(row.line))
    (_, some(bar)) => :known(bar)
  }

  given = details.given_in(row)
  agreed = earlier?.details else given
  Entry {
    pressure,
    details: agreed.shared_with(given),
    fault: earlier?.fault else details.fault_in(row, agreed),
  }
}

fn pressure_in(row: Row) -> LinePressure? {
  require row.cells.size == 6

  steam.line_pressure(try row.number(1))
}

// **Rules 6 and 7.** Every row's trap has an entry, which is from its own rows, and no other does.
spec fn are_entries_of(entries: Map<Text, Entry>, rows: [Row]) -> Bool {
  (every row in rows { row.cells.size == 6 and entries.has(row.cells[0]) })
    and every trap, entry in entries { is_entry_of(entry, trap, rows) }
}

spec fn is_entry_of(entry: Entry, trap: Str, rows: [Row]) -> Bool {
  opaque

  (any row in rows { row.cells[0] == trap })
    and is_pressure_of(entry.pressure, trap, rows)
    and details.are_details_of(entry.details, trap, rows)
    and details.is_fault_of(entry.fault, entry.details, trap, rows)
}

// A trap has a pressure exactly when all of its rows give that same pressure.
spec fn is_pressure_of(pressure: Pressure, trap: Str, rows: [Row]) -> Bool {
  match pressure {
    :known(bar) => every row in rows { row.cells[0] != trap or pressure_in(row) == bar }
    :unknown(:bad_pressure(line)) => any row in rows {
      row.cells[0] == trap and row.line == line and pressure_in(row) is none
    }
    :unknown(:conflicting(line)) => any row in rows {
      row.cells[0] == trap and row.line == line and any other in rows {
        other.cells[0] == trap and pressure_in(other) != pressure_in(row)
      }
    }
    :unknown(:not_listed) => false
  }
}

proof fn skip_row(entry: Entry, trap: Str, rows: [Row], at: Size) {
  require at < rows.size, every row in rows { row.cells.size == 6 }
  require is_entry_of(entry, trap, rows[..at])

  claim rows[at].cells[0] == trap or is_entry_of(entry, trap, rows[..at + 1])

  if rows[at].cells[0] != trap { details.skip_row(entry.details, entry.fault, trap, rows, at) }
}

proof fn own_row(earlier: Entry?, rows: [Row], at: Size) {
  require at < rows.size, every row in rows { row.cells.size == 6 }
  require match earlier {
    some(entry) => is_entry_of(entry, rows[at].cells[0], rows[..at])
    none => every row in rows[..at] { row.cells[0] != rows[at].cells[0] }
  }

  claim is_entry_of(with_row(earlier, rows[at]), rows[at].cells[0], rows[..at + 1])

  if earlier is some(entry) { details.later_row(entry.details, entry.fault, rows, at) }
}
