// The pieces of reports that senders have stored. They're only kept in memory.
//
// All requests share the store, and a panic while it's being changed would end the server.
must not panic

import addr { Addr }
import json { Json }
import time { Date }
import ./history { Level }
import ./pages { Answer }
import ./translate { Count }

pub const max_pieces = 20_000

// A report is forgotten once its sender has made no request about it for this long.
const idle_limit = 10m

pub type PieceNumber = Int where 1 <= it <= 1000

pub data Row is Json { code: Text, date: Date, count: Count }

pub data Piece { level: Level, number: PieceNumber, pieces: PieceNumber, rows: List<Row> }

// A name only means something together with its sender's address.
pub data ReportId { owner: Addr, name: Text }

pub data Report { level: Level, pieces: PieceNumber, received: Map<Int, List<Row>> }

// The numbers of the pieces that are still to come, in order.
pub fn Report.missing(self) -> List<Int> {
  var numbers = List<Int>()
  for number in 1..@pieces + 1 {
    if not @received.has(number) { numbers.push(number) }
  }

  numbers
}

fn Report.conflicts_with(self, piece: Piece) -> Bool {
  piece.level != @level
    or piece.pieces != @pieces
    or (@received.get(piece.number) is some(rows) and rows != piece.rows)
}

// A report can't change once it's whole, so its `answer` holds until they're forgotten together.
data Entry { report: Report, last_used: MonotonicTime, answer: Frozen<Answer>? = none }

pub type Store { entries: Map<ReportId, Entry> }

pub shared port Reports = Store { note_request, add, find, keep_answer, kept_answer }

pub fn Store.new() -> Store { Store { entries: Map() } }

// Call this first for each request about a report. It forgets every report that has been idle for
// too long, which may include this one.
pub fn Store.note_request(edit self, id: ReportId, now: MonotonicTime) {
  @entries.retain((_, entry) => now - entry.last_used < idle_limit)
  if edit @entries.get(id) is some(entry) { entry.last_used = now }
}

fn Store.is_full(self) -> Bool {
  var room = max_pieces
  for _, entry in @entries {
    room -= entry.report.received.size
    if room <= 0 { return true }
  }

  false
}

pub type Outcome = stored(missing: List<Int>) | conflict | full

pub fn Store.add(edit self, id: ReportId, take piece: Piece, now: MonotonicTime) -> Outcome {
  if @entries.get(id) is some(entry) {
    if entry.report.conflicts_with(piece) { return :conflict }
    if entry.report.received.has(piece.number) { return :stored(entry.report.missing()) }
  }

  if @is_full() { return :full }
  empty = Report { level: piece.level, pieces: piece.pieces, received: Map() }
  edit report = @entries.get_or_insert(id, Entry { report: empty, last_used: now }).report
  report.received[piece.number] = piece.rows
  :stored(report.missing())
}

// The rows of each piece of a report, in the order of their numbers.
pub data Whole { level: Level, pieces: List<List<Row>> }

pub type Lookup = whole(Whole) | incomplete(missing: List<Int>) | unknown

pub fn Store.find(self, id: ReportId) -> Lookup {
  report = (@entries.get(id) else return :unknown).report
  var pieces = List<List<Row>>()
  for number in 1..report.pieces + 1 {
    pieces.push(report.received.get(number) else return :incomplete(report.missing()))
  }

  :whole(Whole { level: report.level, pieces })
}

// Saves working out a long answer again for each of its pages. Only the latest is kept, since even
// a report of one row can have an answer as large as the history.
pub fn Store.keep_answer(edit self, id: ReportId, answer: Frozen<Answer>) {
  for _, edit entry in @entries { entry.answer = none }
  if edit @entries.get(id) is some(entry) { entry.answer = answer }
}

pub fn Store.kept_answer(self, id: ReportId, target: Date) -> Frozen<Answer>? {
  answer = try @entries.get(id)?.answer
  if answer.target == target { answer } else { none }
}
