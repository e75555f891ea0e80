// The pieces of reports that senders have stored. They're only kept in memory.
import addr { Addr }
import ./history { Level }
import ./pages { ReportAnswer, Question }
import ./pieces { Piece, PieceNumber, ReportRow, Whole }

pub const max_pieces = 20_000

// A report is forgotten once its sender has made no request about it for this long.
const idle_limit = 10m

// A name only means something together with its sender's address.
pub data ReportId { owner: Addr, name: Text }

pub data Report { level: Level, pieces: PieceNumber, received: Map<Int, List<ReportRow>> }

// The numbers of the pieces that are still to come, in order.
pub fn Report.missing(self) -> List<Int> {
  claim are_missing(result, self)
  claim never panics

  var numbers = List<Int>()
  for number in 1..@pieces + 1 {
    if not @received.has(number) { numbers.push(number) }
  }

  numbers
}

fn Report.conflicts_with(self, piece: Piece) -> Bool {
  piece.level != @level
    or piece.pieces != @pieces
    or (@received.get(piece.number) is some(rows) and rows != piece.rows)
}

// A report can't change once it's whole, so its `answer` holds until they're forgotten together.
data Slot { report: Report, last_used: MonotonicTime, answer: Frozen<ReportAnswer>? = none }

spec fn pieces_in(slots: Map<ReportId, Slot>) -> Int {
  slots.values().sum(slot => slot.report.received.size)
}

pub type Store { slots: Map<ReportId, Slot> }
  claim pieces_in(@slots) <= max_pieces
  claim every _, slot in @slots {
    every number, _ in slot.report.received { 1 <= number <= slot.report.pieces }
  }

spec fn Store.report(self, id: ReportId) -> Report? { @slots.get(id)?.report }

spec fn Store.rows(self, id: ReportId, number: Int) -> List<ReportRow>? {
  (try @report(id)).received.get(number)
}

// Whether `piece` differs from the stored one, or from its report's level or number of pieces.
spec fn Store.is_contradicted_by(self, id: ReportId, piece: Piece) -> Bool {
  @report(id) is some(report)
    and not (report.level == piece.level
      and report.pieces == piece.pieces
      and (@rows(id, piece.number) else piece.rows) == piece.rows)
}

spec fn are_missing(numbers: [Int], report: Report) -> Bool {
  every number: Int {
    numbers.has(number) == (1 <= number <= report.pieces and not report.received.has(number))
  }
}

// A panic in a method that edits the store would end the server, so each claims not to.
pub shared port Reports = Store { note_request, add, find, keep_answer, kept_answer }

pub fn Store.new() -> Store { Store { slots: Map() } }

// Call this first for each request about a report. It forgets every report that has been idle for
// too long, which may include this one.
pub fn Store.note_request(edit self, id: ReportId, now: MonotonicTime) {
  claim never panics

  // A report is forgotten just when it has been idle, and is otherwise left as it was.
  claim every each: ReportId {
    if (old @slots).get(each) is some(was) and now - was.last_used < 10m {
      @slots.get(each) is some(slot)
        and identical(slot.report, was.report)
        and identical(slot.answer, was.answer)
        and slot.last_used == if each == id { now } else { was.last_used }
    } else {
      not @slots.has(each)
    }
  }

  @slots.retain((_, slot) => now - slot.last_used < idle_limit)
  if edit @slots.get(id) is some(slot) { slot.last_used = now }
}

fn Store.is_full(self) -> Bool {
  claim result == (pieces_in(@slots) == max_pieces)
  claim never panics

  var count = 0
  for _, slot in @slots { count += slot.report.received.size }
  count == max_pieces
}

pub type Outcome = stored(missing: List<Int>) | conflict | full

pub fn Store.add(edit self, id: ReportId, take piece: Piece, now: MonotonicTime) -> Outcome {
  claim never panics

  spec sent = old piece
  spec is_new = (old self).rows(id, sent.number) is none
  claim (result is :conflict) == (old self).is_contradicted_by(id, sent)
  claim (result is :full)
    == (result is not :conflict and is_new and pieces_in(old @slots) == 20_000)

  // A refused piece stores nothing, and nor does one that's sent again.
  claim if result is not :stored(_) or not is_new { identical(@slots, old @slots) }

  // A piece is stored as it was sent, and the report's other pieces stay as they were.
  claim if result is :stored(missing) {
    @report(id) is some(report)
      and report.level == sent.level
      and report.pieces == sent.pieces
      and are_missing(missing, report)
      and every number: Int {
        @rows(id, number)
          == if number == sent.number { some(sent.rows) } else { (old self).rows(id, number) }
      }
  }

  claim every other: ReportId {
    other == id or identical(@slots.get(other), (old @slots).get(other))
  }

  if @slots.get(id) is some(slot) {
    if slot.report.conflicts_with(piece) { return :conflict }
    if slot.report.received.has(piece.number) { return :stored(slot.report.missing()) }
  }

  if @is_full() { return :full }
  empty = Report { level: piece.level, pieces: piece.pieces, received: Map() }
  edit report = @slots.get_or_insert(id, Slot { report: empty, last_used: now }).report
  report.received[piece.number] = piece.rows
  :stored(report.missing())
}

pub type Lookup = whole(Whole) | incomplete(missing: List<Int>) | unknown

pub fn Store.find(self, id: ReportId) -> Lookup {
  claim match result {
    :whole(whole) => @report(id) is some(stored)
      and whole.level == stored.level
      and whole.pieces.size == stored.pieces
      and every i, rows in whole.pieces { @rows(id, i + 1) == rows }
    :incomplete(missing) =>
      @report(id) is some(stored) and are_missing(missing, stored) and missing.size > 0
    :unknown => @report(id) is none
  }

  report = (@slots.get(id) else return :unknown).report
  var pieces = List<List<ReportRow>>()
  for number in 1..report.pieces + 1 {
    pieces.push(report.received.get(number) else return :incomplete(report.missing()))
  }

  :whole(Whole { level: report.level, pieces })
}

// Saves working out a long answer again for each of its pages. Only the latest is kept, since even
// a report of one row can have an answer as large as the history.
pub fn Store.keep_answer(edit self, id: ReportId, answer: Frozen<ReportAnswer>) {
  claim never panics
  claim every each: ReportId {
    identical(@report(each), (old self).report(each))
      and @slots.get(each)?.last_used == (old @slots).get(each)?.last_used
      and if @slots.get(each)?.answer is some(kept) { each == id and identical(kept, answer) }
  }

  for _, edit slot in @slots { slot.answer = none }
  if edit @slots.get(id) is some(slot) { slot.answer = answer }
}

pub fn Store.kept_answer(self, id: ReportId, question: Question) -> Frozen<ReportAnswer>? {
  claim if result is some(kept) {
    kept.question == question and identical(@slots.get(id)?.answer, result)
  }

  answer = try @slots.get(id)?.answer
  if answer.question == question { answer } else { none }
}
