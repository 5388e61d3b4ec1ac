// Reads what the sheet says of a trap, beside its line's pressure.

import ./csv_files { Row }
import ./steam { LinePressure }

pub type TrapType = disc | bucket | float | thermostatic

// A length in mm, to a tenth.
pub type Millimeters = Decimal(1)

// The diameter of a trap's orifice.
pub type Orifice = Millimeters where 0.1 <= it <= 50

// What the sheet's optional columns give for a trap. A detail is none unless all of the trap's rows
// give the same usable value.
pub data Details {
  trap_type: TrapType? = none,
  in_service: Bool? = none,
  // The return line's pressure, in bar gauge.
  return_pressure: LinePressure? = none,
  orifice: Orifice? = none,
}

// One of the sheet's optional columns. A case's name is its column's.
pub type Column = trap_type | in_service | return_barg | orifice_mm

// What's wrong with a trap's details. A number is a line of the sheet, counted from 1.
pub type DetailFault = bad_cell(Column, Int) | conflicting(Column, Int)

pub TrapType is Shown {
  fn text(self) -> Text { @name }
}

pub DetailFault is Shown {
  fn text(self) -> Text {
    match self {
      :bad_cell(column, line) => "{column.name} on line {line} isn't {allowed_in(column)}"
      :conflicting(column, line) => "{column.name} on line {line} differs from an earlier line's"
    }
  }
}

table allowed_in(column: Column) -> Str {
  :trap_type   => "disc, bucket, float or thermostatic"
  :in_service  => "yes or no"
  :return_barg => "a number from -1.007 to 219.626 bar"
  :orifice_mm  => "a number from 0.1 to 50 mm"
}

// A cell that's blank or bad gives none.
pub fn given_in(row: Row) -> Details {
  Details {
    trap_type: TrapType.from_name(row.cell(Column.trap_type.name).lower_ascii()),
    in_service: yes_or_no(row.cell(Column.in_service.name).lower_ascii()),
    return_pressure: return_pressure_in(row),
    orifice: orifice_in(row),
  }
}

table yes_or_no(word: Str) -> Bool? {
  "yes" => true
  "no"  => false
  else  => none
}

fn return_pressure_in(row: Row) -> LinePressure? {
  steam.line_pressure(try row.number(Column.return_barg.name))
}

fn orifice_in(row: Row) -> Orifice? {
  Orifice.of(try Millimeters.from_float(try row.number(Column.orifice_mm.name), :half_even))
}

// Returns the details that both give alike.
pub fn Details.shared_with(self, other: Details) -> Details {
  claim every column: Column {
    result.value(column)
      == if @value(column) == other.value(column) { @value(column) } else { none }
  }

  Details {
    trap_type: if @trap_type == other.trap_type { @trap_type } else { none },
    in_service: if @in_service == other.in_service { @in_service } else { none },
    return_pressure: if @return_pressure == other.return_pressure {
      @return_pressure
    } else {
      none
    },
    orifice: if @orifice == other.orifice { @orifice } else { none },
  }
}

// A detail of any kind, so that the columns can be compared in one way.
pub type Value = trap_type(TrapType) | in_service(Bool) | bar(LinePressure) | mm(Orifice)

pub fn Details.value(self, column: Column) -> Value? {
  match column {
    :trap_type => :trap_type(try @trap_type)
    :in_service => :in_service(try @in_service)
    :return_barg => :bar(try @return_pressure)
    :orifice_mm => :mm(try @orifice)
  }
}
