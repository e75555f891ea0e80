// Builds a History from a file's rows, and refuses rows that contradict each other.
import ./history { History, Holder, HolderId, Level }
import ./rows { InvalidRow, Problem, Row }

type Builder {
  holders: List<Holder> = [],
  current: Map<(Level, Text), HolderId> = Map(),  // who holds each code, as of the latest row
}

fn refusal(row: Row, problem: Problem) -> InvalidRow { InvalidRow { line: row.line, problem } }

fn Builder.district_of(self, row: Row) -> HolderId? {
  code = try row.to.district
  @current.get((:district, code)) else fail refusal(row, :unknown_district)
}

fn Builder.open(edit self, row: Row) {
  key = (row.level, row.to.code)
  if @current.has(key) { fail refusal(row, :code_taken) }
  @holders.push(Holder {
    level: row.level,
    code: row.to.code,
    name: row.to.name,
    district: @district_of(row),
    start: row.date,
  })

  @current[key] = @holders.size - 1
}

pub fn from_csv(text: Str) -> History {
  var builder = Builder {}

  // A day's districts come before its facilities, which refer to them.
  for row in rows.parse(text).sorted_by(row => (row.date, Int(row.level))) { builder.open(row) }
  History(builder.holders)
}
