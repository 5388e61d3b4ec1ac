// Reads the sheet of line pressures.

import ./sheet { Row, SheetFault }
import ./steam { Bar, LinePressure }

// Why a trap has no pressure. A number is a line of the sheet, counted from 1.
pub type PressureFault = not_listed | bad_pressure(Int) | conflicting(Int)

pub PressureFault is Shown {
  fn text(self) -> Text {
    match self {
      :not_listed => "isn't on the sheet"
      :bad_pressure(line) => "on line {line} isn't a number from -1.007 to 219.626 bar"
      :conflicting(line) => "on line {line} differs from an earlier line's"
    }
  }
}

pub type Entry = known(LinePressure) | unknown(PressureFault)

// Returns each trap's entry, in the sheet's order. A bad pressure only spoils its own trap.
pub fn parse(bytes: [u8]) -> Map<Text, Entry> fails SheetFault {
  claim if sheet.rows(bytes, ["trap", "pressure_barg"]) returns rows {
    fails == rows.any(row => row.cells[0].is_empty())
      and if succeeds { are_entries_of(result, rows) }
  } else {
    fails
  }

  var entries = Map<Text, Entry>()
  rows = sheet.rows(bytes, ["trap", "pressure_barg"])
  for at, row in rows {
    invariant are_entries_of(entries, rows[..at])

    trap = row.cells[0]

    // Skipping this row could drop a trap from the survey, and no report could name it.
    if trap.is_empty() { fail :bad_line(row.line) }

    entries[trap] = match (entries.get(trap), pressure_in(row)) {
      (some(:unknown(fault)), _) => :unknown(fault)
      (_, none) => :unknown(:bad_pressure(row.line))
      (some(:known(earlier)), some(pressure)) if earlier != pressure =>
        :unknown(:conflicting(row.line))
      (_, some(pressure)) => :known(pressure)
    }
  }

  entries
}

fn pressure_in(row: Row) -> LinePressure? {
  require row.cells.size == 2

  LinePressure.of(try Bar.from_float(try row.number(1), :half_even))
}

// **Rules 6 and 7.** Every row's trap has an entry, and no other does. A trap has a pressure
// exactly when all of its rows give that same pressure.
spec fn are_entries_of(entries: Map<Text, Entry>, rows: [Row]) -> Bool {
  (every row in rows { row.cells.size == 2 and entries.has(row.cells[0]) })
    and every trap, entry in entries {
      match entry {
        :known(bar) => (any row in rows { row.cells[0] == trap })
          and every row in rows { row.cells[0] != trap or pressure_in(row) == bar }
        :unknown(:bad_pressure(line)) => any row in rows {
          row.cells[0] == trap and row.line == line and pressure_in(row) is none
        }
        :unknown(:conflicting(line)) => any row in rows {
          row.cells[0] == trap and row.line == line and any other in rows {
            other.cells[0] == trap and pressure_in(other) != pressure_in(row)
          }
        }
        :unknown(:not_listed) => false
      }
    }
}
