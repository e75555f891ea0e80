// The replies to requests about whole reports.
import addr { Addr }
import format { Flat }
import json { Json }
import ./history { History, Level }
import ./pages { Lists, Oversized, Question, ReportAnswer }
import ./pieces { Piece }
import ./refusals { Cause, Refusal }
import ./reports { ReportId, Reports }
import ./requests { Envelope, PageNumber, PieceRequest, TotalsRequest, max_datagram_size }
import ./totals { Overflow }
import ./translate { Count }

pub data Receipt is Json { id: Int?, missing: List<Int> }

pub data Page is Json {
  id: Int?,
  page: Int,
  pages: Int,
  level: Level,
  total: Count,
  lists: Flat<Lists>,
}

pub type ReportReply = stored(Receipt) | resolved(Page) | unresolved(Page)
pub ReportReply is Json { tag = :member("status") }

fn report_of(sender: Addr, name: Str) -> ReportId { ReportId { owner: sender.unmapped(), name } }

// This comes before the request is read, since even a malformed one keeps its report.
fn note_request(sender: Addr, envelope: Envelope, now: MonotonicTime) {
  if envelope.report_name() is some(name) { Reports.note_request(report_of(sender, name), now) }
}

pub fn store_piece(sender: Addr, envelope: Envelope) -> ReportReply fails Cause {
  now = Clock.monotonic()
  note_request(sender, envelope, now)
  request = envelope.report_request<PieceRequest>()
  piece = Piece {
    level: request.level,
    number: request.piece,
    pieces: request.pieces,
    rows: request.rows,
  }

  match Reports.add(report_of(sender, request.report), piece, now) {
    :stored(missing) => :stored(Receipt { id: request.id, missing })
    :conflict => fail :conflict
    :full => fail :full
  }
}

// The bytes that a page has for its entries. This allows for the longest `id`, so that the pages
// break at the same places for every request.
fn page_room() -> Int {
  most = Int.max_value()
  longest = Page {
    id: Int.min_value(),
    page: most,
    pages: most,
    level: :facility,
    total: most,
    lists: Flat { value: Lists.empty(has_districts: true) },
  }

  max_datagram_size - json.encode(ReportReply.unresolved(longest)).size
}

fn page_of(answer: ReportAnswer, id: Int?, page: PageNumber) -> ReportReply fails Cause {
  claim if succeeds {
    result is :resolved(shown) | :unresolved(shown)
      and answer.pages.get(page - 1) == shown.lists.value
      and shown.page == page
      and shown.pages == answer.pages.size
      and shown.total == answer.total
      and (result is :resolved(_)) == answer.is_resolved
  }

  claim if fails cause {
    Refusal(id, cause).error is :bad_request and page > answer.pages.size
  }

  last = answer.pages.size
  lists = answer.pages.get(page - 1) else fail :past_last_page(last)
  written = Page {
    id,
    page,
    pages: last,
    level: answer.level,
    total: answer.total,
    lists: Flat { value: lists },
  }

  if answer.is_resolved { :resolved(written) } else { :unresolved(written) }
}

fn answer_to(history: History, report: ReportId, question: Question) -> Frozen<ReportAnswer>
    fails Cause {
  if Reports.kept_answer(report, question) is some(kept) { return kept }
  whole = match Reports.find(report) {
    :whole(found) => found
    :incomplete(missing) => fail :incomplete(missing)
    :unknown => fail :unknown_report
  }

  answer = Frozen.of(pages.answer_of(history, whole, question, page_room())) catch e {
    match e {
      Overflow(_) => fail :large_total
      Oversized(_) => fail :long_page_entry
    }
  }

  if answer.pages.size > 1 { Reports.keep_answer(report, answer) }
  answer
}

pub fn answer_totals(history: History, sender: Addr, envelope: Envelope) -> ReportReply
    fails Cause {
  note_request(sender, envelope, Clock.monotonic())
  request = envelope.report_request<TotalsRequest>()
  question = Question {
    target: request.target_date,
    include_closed: request.include_closed == true,
  }

  answer = answer_to(history, report_of(sender, request.report), question)
  page_of(answer.value, request.id, request.page)
}
