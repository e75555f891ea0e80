// Reads the rows of a history file, and checks each one by itself.
import csv
import time { Date }
import unicode
import ./history { Change, Level, Share }

// What a row's `to` code stands for, from the row's date on.
pub data Target { code: Text, name: Text, district: Text? }

pub data Row {
  line: Int,
  date: Date,
  level: Level,
  change: Change,
  from: Text?,
  to: Target?,
  share: Share?,       // how much of `from` went to `to`
  back_share: Share?,  // how much of `to` came from `from`
}
  where (from is none) == (change is :open) and (to is none) == (change is :close),
    if to is some(target) { (target.district is none) == (level is :district) },
    (from is not none or share is none) and (to is not none or back_share is none)

pub type Problem =
  | no_rows
  | line_break
  | repeated_column(name: Text)
  | unknown_change
  | missing_from
  | missing_to
  | missing_name
  | missing_district
  | stray_from
  | stray_target
  | stray_district
  | district_transfer
  | unknown_district
  | moved_by_rename
  | not_in_use
  | code_taken
  | repeated_from
  | repeated_to
  | repeated_link
  | stranded_facility(code: Text)
  | lone_split
  | lone_merge
  | different_targets
  | stray_share
  | missing_share
  | zero_shares

table message_for(problem: Problem) -> Text {
  :no_rows                 => "the file has no changes"
  :line_break              => "a quote isn't closed on its line, and a cell can't have a line break"
  :repeated_column(name)   => "the header repeats a column: {name}"
  :unknown_change          => "change must be open, close, rename, transfer, merge or split"
  :missing_from            => "this change needs a code in from"
  :missing_to              => "this change needs a code in to"
  :missing_name            => "the code in to needs a name"
  :missing_district        => "a facility needs a district"
  :stray_from              => "an opening has no from"
  :stray_target            => "a closing has no to, name or district"
  :stray_district          => "only a facility has a district"
  :district_transfer       => "only a facility can be transferred"
  :unknown_district        => "no district has that code on this date"
  :moved_by_rename         => "a rename can't move a facility to another district, as a transfer can"
  :not_in_use              => "the code in from wasn't in use on the day before"
  :code_taken              => "the code in to is still in use, and no row of this date has it in from"
  :repeated_from           => "another row of this date has the same from, and they aren't both a split"
  :repeated_to             => "another row of this date has the same to, and they aren't both a merge or a split"
  :repeated_link           => "another row of this date has the same from and to"
  :stranded_facility(code) => "each facility of this district needs a row of this date, but {code} has none"
  :lone_split              => "a split needs a row for each part, including one that keeps the code"
  :lone_merge              => "a merge needs a row for each member, including one that keeps the code"
  :different_targets       => "another row of this date gives the same to a different name or district"
  :stray_share             => "share is for rows with the same from, and back_share for rows with the same to"
  :missing_share           => "this row lacks a share that other rows of its split or merge have"
  :zero_shares             => "the shares of this split or merge are all 0"
}

pub data InvalidRow { line: Int, problem: Problem }

pub InvalidRow is Shown {
  fn text(self) -> Text { "line {@line}: {message_for(@problem)}" }
}

data Cells is csv.Csv {
  date: Date,
  level: Level,
  change: Text,
  from: Text?,
  to: Text?,
  name: Text?,
  district: Text?,
  share: Share?,
  back_share: Share?,
}

fn Cells.target(self) -> Target fails Problem {
  code = @to else fail :missing_to
  name = @name else fail :missing_name
  match @level {
    :facility => if @district is none { fail :missing_district }
    :district => if @district is not none { fail :stray_district }
  }

  Target { code, name, district: @district }
}

fn Cells.row(self, line: Int) -> Row fails Problem {
  change = Change.from_name(@change) else fail :unknown_change
  if change is :district_change { fail :unknown_change }
  if change is :transfer and @level is :district { fail :district_transfer }
  if change is :open and @from is not none { fail :stray_from }
  if change is not :open and @from is none { fail :missing_from }
  if change is :close and (@to else @name else @district) is not none { fail :stray_target }
  if @from is none and @share is not none { fail :stray_share }
  if change is :close and @back_share is not none { fail :stray_share }

  to = if change is :close { none } else { some(@target()) }
  Row {
    line,
    date: @date,
    level: @level,
    change,
    from: @from,
    to,
    share: @share,
    back_share: @back_share,
  }
}

// Pasted text often has a no-break space or a zero-width mark at one end.
fn trimmed(cell: Str) -> Text {
  unicode.trim_where(cell, c => c.is_space() or unicode.is_default_ignorable(c))
}

// A reader refuses any name that's repeated, unless it's empty, even in a column that it ignores.
fn clear_repeated_names(edit header: List<Text>, line: Int) {
  needed = csv.column_names<Cells>()
  var seen = Set<Text>()
  for edit name in header {
    if seen.add(name) { continue }
    if needed.has(name) { fail InvalidRow { line, problem: :repeated_column(name) } }

    name.clear()
  }
}

// The trimmed cells of the row that `reader` has just read. CSV allows a line break between quotes,
// but this refuses it, since two stray quotes would hide the rows between them.
fn cells_on_one_line(reader: csv.Reader) -> List<Text> {
  if reader.row.any(cell => cell.has('\n') or cell.has('\r')) {
    fail InvalidRow { line: reader.line, problem: :line_break }
  }

  reader.row.map(trimmed)
}

// Copies a file row by row, and keeps each row on the same line as before.
type Copier { reader: csv.Reader, output: Text = "" }

// Returns the next row that isn't blank. A blank one is copied as an empty line, which a reader
// skips before it finds the header or counts cells.
fn Copier.next_row(edit self) -> List<Text>? {
  while @reader.next() {
    cells = cells_on_one_line(@reader)
    if cells.any(cell => not cell.is_empty()) { return cells }
    @output.add("\n")
  }

  none
}

fn Copier.write(edit self, cells: [Text]) { csv.add_exact_row(edit @output, cells, ',') }

// Returns a copy of the file that can be read by its columns' names: each row is one line of
// trimmed cells, and the header repeats no name. It fails if the file can't safely be made so.
fn tidied(text: Str) -> Text {
  var copier = Copier { reader: csv.reader_with_blank_lines(text.trim_prefix("\u{feff}"), ',') }
  var header = copier.next_row() else return ""
  clear_repeated_names(edit header, copier.reader.line)
  copier.write(header)
  while copier.next_row() is some(cells) { copier.write(cells) }
  copier.output
}

pub fn parse(text: Str) -> List<Row> {
  tidy = tidied(text)
  var reader = csv.named_reader(tidy, ','), rows = List<Row>()
  while reader.next() {
    line = reader.line
    cells = reader.decode<Cells>()
    rows.push(cells.row(line) catch problem { fail InvalidRow { line, problem } })
  }

  if rows.is_empty() { fail InvalidRow { line: 1, problem: :no_rows } }
  rows
}
