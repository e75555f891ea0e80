// Reads the rows of a history file, and checks each one by itself.
import csv
import time { Date }
import ./history { Level }

// What a row's `to` code stands for, from the row's date on.
pub data Target { code: Text, name: Text, district: Text? }

pub data Row { line: Int, date: Date, level: Level, to: Target }

pub table Problem  | message: Str {
  unknown_change   | "change must be open"
  missing_to       | "this change needs a code in to"
  missing_name     | "the code in to needs a name"
  missing_district | "a facility needs a district"
  stray_district   | "only a facility has a district"
  unknown_district | "no district has that code on this date"
  code_taken       | "the code in to is still in use"
}

pub data InvalidRow { line: Int, problem: Problem }

pub InvalidRow is Shown {
  fn text(self) -> Text { "line {@line}: {@problem.message}" }
}

data Cells is csv.Csv {
  date: Date,
  level: Level,
  change: Text,
  to: Text?,
  name: Text?,
  district: Text?,
}

fn Cells.target(self) -> Target fails Problem {
  code = @to else fail :missing_to
  name = @name else fail :missing_name
  match @level {
    :facility => if @district is none { fail :missing_district }
    :district => if @district is not none { fail :stray_district }
  }

  Target { code, name, district: @district }
}

fn Cells.row(self, line: Int) -> Row fails Problem {
  if @change != "open" { fail :unknown_change }
  Row { line, date: @date, level: @level, to: @target() }
}

pub fn parse(text: Str) -> List<Row> {
  var reader = csv.named_reader(text, ','), rows = List<Row>()
  while reader.next() {
    line = reader.line
    cells = reader.decode<Cells>(csv.RecordOptions { trim_cells: true })
    rows.push(cells.row(line) catch problem { fail InvalidRow { line, problem } })
  }

  rows
}
