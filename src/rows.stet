// Reads the rows of a history file, and checks each one by itself.
import csv
import time { Date }
import unicode
import ./history { Change, Level, Share }

// What a row's `to` code stands for, from the row's date on.
pub data Target { code: Text, name: Text, district: Text? }

pub data Row {
  line: Int,
  date: Date,
  level: Level,
  change: Change,
  from: Text?,
  to: Target?,
  share: Share?,       // how much of `from` went to `to`
  back_share: Share?,  // how much of `to` came from `from`
}
  where (from is none) == (change is :open) and (to is none) == (change is :close),
    if to is some(target) { (target.district is none) == (level is :district) },
    (from is not none or share is none) and (to is not none or back_share is none)

pub table Problem   | message: Str {
  no_rows           | "the file has no changes"
  line_break        | "a quote isn't closed on its line, and a cell can't have a line break"
  repeated_column   | "the header repeats a column"
  unknown_change    | "change must be open, close, rename, transfer, merge or split"
  missing_from      | "this change needs a code in from"
  missing_to        | "this change needs a code in to"
  missing_name      | "the code in to needs a name"
  missing_district  | "a facility needs a district"
  stray_from        | "an opening has no from"
  stray_target      | "a closing has no to, name or district"
  stray_district    | "only a facility has a district"
  district_transfer | "only a facility can be transferred"
  unknown_district  | "no district has that code on this date"
  moved_by_rename   | "a rename can't move a facility to another district, as a transfer can"
  not_in_use        | "the code in from wasn't in use on the day before"
  code_taken        | "the code in to is still in use, and no row of this date has it in from"
  repeated_from     | "another row of this date has the same from, and they aren't both a split"
  repeated_to       | "another row of this date has the same to, and they aren't both a merge or a split"
  repeated_link     | "another row of this date has the same from and to"
  stranded_facility | "each facility of this district needs a row of this date"
  lone_split        | "a split needs a row for each part, including one that keeps the code"
  lone_merge        | "a merge needs a row for each member, including one that keeps the code"
  different_targets | "another row of this date gives the same to a different name or district"
  stray_share       | "share is for rows with the same from, and back_share for rows with the same to"
  missing_share     | "this row lacks a share that other rows of its split or merge have"
  zero_shares       | "the shares of this split or merge are all 0"
}

// `facility` names one that's left without a district, and `column` one that's repeated.
pub data InvalidRow { line: Int, problem: Problem, facility: Text? = none, column: Text? = none }

pub InvalidRow is Shown {
  fn text(self) -> Text {
    detail =
      @facility.map(code => ", but {code} has none") else @column.map(name => ": {name}") else ""
    "line {@line}: {@problem.message}{detail}"
  }
}

data Cells is csv.Csv {
  date: Date,
  level: Level,
  change: Text,
  from: Text?,
  to: Text?,
  name: Text?,
  district: Text?,
  share: Share?,
  back_share: Share?,
}

fn Cells.target(self) -> Target fails Problem {
  code = @to else fail :missing_to
  name = @name else fail :missing_name
  match @level {
    :facility => if @district is none { fail :missing_district }
    :district => if @district is not none { fail :stray_district }
  }

  Target { code, name, district: @district }
}

fn Cells.row(self, line: Int) -> Row fails Problem {
  change = Change.from_name(@change) else fail :unknown_change
  if change is :district_change { fail :unknown_change }
  if change is :transfer and @level is :district { fail :district_transfer }
  if change is :open and @from is not none { fail :stray_from }
  if change is not :open and @from is none { fail :missing_from }
  if change is :close and (@to else @name else @district) is not none { fail :stray_target }
  if @from is none and @share is not none { fail :stray_share }
  if change is :close and @back_share is not none { fail :stray_share }

  to = if change is :close { none } else { some(@target()) }
  Row {
    line,
    date: @date,
    level: @level,
    change,
    from: @from,
    to,
    share: @share,
    back_share: @back_share,
  }
}

// Pasted text often has a no-break space or a zero-width mark at one end.
fn trimmed(cell: Str) -> Text {
  unicode.trim_where(cell, c => c.is_space() or unicode.is_default_ignorable(c))
}

// A reader refuses any name that's repeated, unless it's empty, even in a column that it ignores.
fn clear_repeated_names(edit header: List<Text>, line: Int) {
  needed = csv.column_names<Cells>()
  var seen = Set<Text>()
  for edit name in header {
    if seen.add(name) { continue }
    if needed.has(name) {
      fail InvalidRow { line, problem: :repeated_column, column: name }
    }

    name.clear()
  }
}

// Returns the file with its cells trimmed, and with each row on the same line as before. A blank
// row becomes an empty line, which a reader skips before it finds the header or counts cells.
fn tidied(text: Str) -> Text {
  var reader = csv.reader_with_blank_lines(text.trim_prefix("\u{feff}"), ','), tidy = ""
  var is_header = true
  while reader.next() {
    // CSV allows a line break between quotes, but then two stray ones would hide the rows between.
    if reader.row.any(cell => cell.has('\n') or cell.has('\r')) {
      fail InvalidRow { line: reader.line, problem: :line_break }
    }

    var cells = reader.row.map(trimmed)
    if cells.all(cell => cell.is_empty()) {
      tidy.add("\n")
      continue
    }

    if is_header { clear_repeated_names(edit cells, reader.line) }
    is_header = false
    csv.add_exact_row(edit tidy, cells, ',')
  }

  tidy
}

pub fn parse(text: Str) -> List<Row> {
  tidy = tidied(text)
  var reader = csv.named_reader(tidy, ','), rows = List<Row>()
  while reader.next() {
    line = reader.line
    cells = reader.decode<Cells>()
    rows.push(cells.row(line) catch problem { fail InvalidRow { line, problem } })
  }

  if rows.is_empty() { fail InvalidRow { line: 1, problem: :no_rows } }
  rows
}
