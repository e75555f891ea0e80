// The requests and replies about whole reports.
import addr { Addr }
import format { Flat }
import json { Json }
import time { Date }
import ./history { History, Level }
import ./pages { ReportAnswer, Lists, Oversized, Question }
import ./pieces { Piece, PieceNumber, ReportRow }
import ./protocol { max_datagram_size }
import ./refusals { Cause, Refusal }
import ./reports { ReportId, Reports }
import ./totals { Overflow }
import ./translate { Count }

pub data PieceRequest is Json {
  id: Int?,
  report: Text,
  level: Level,
  piece: PieceNumber,
  pieces: PieceNumber,
  rows: List<ReportRow>,
  token: Text?,
} where piece <= pieces, "piece can't be more than pieces"

pub type PageNumber = Int where it >= 1

pub data TotalsRequest is Json {
  id: Int?,
  report: Text,
  target_date: Date,
  page: PageNumber,
  include_closed: Bool?,
  token: Text?,
}

pub data Receipt is Json { id: Int?, missing: List<Int> }

pub data Page is Json {
  id: Int?,
  page: Int,
  pages: Int,
  level: Level,
  total: Count,
  lists: Flat<Lists>,
}

pub type ReportReply = stored(Receipt) | resolved(Page) | unresolved(Page)
pub ReportReply is Json { tag = :member("status") }

fn store_piece(report: ReportId, request: PieceRequest, now: MonotonicTime) -> ReportReply
    fails Cause {
  piece = Piece {
    level: request.level,
    number: request.piece,
    pieces: request.pieces,
    rows: request.rows,
  }

  match Reports.add(report, piece, now) {
    :stored(missing) => :stored(Receipt { id: request.id, missing })
    :conflict => fail :conflict
    :full => fail :full
  }
}

// The bytes that a page has for its entries. This allows for the longest `id`, so that the pages
// break at the same places for every request.
fn page_room() -> Int {
  most = Int.max_value()
  longest = Page {
    id: Int.min_value(),
    page: most,
    pages: most,
    level: :facility,
    total: most,
    lists: Flat { value: Lists.empty(has_districts: true) },
  }

  max_datagram_size - json.encode(ReportReply.unresolved(longest)).size
}

fn page_of(answer: ReportAnswer, id: Int?, page: PageNumber) -> ReportReply fails Cause {
  claim if succeeds {
    result is :resolved(shown) | :unresolved(shown)
      and answer.pages.get(page - 1) == shown.lists.value
      and shown.page == page
      and shown.pages == answer.pages.size
      and shown.total == answer.total
      and (result is :resolved(_)) == answer.is_resolved
  }

  claim if fails cause {
    Refusal(id, cause).error is :bad_request and page > answer.pages.size
  }

  last = answer.pages.size
  lists = answer.pages.get(page - 1) else fail :past_last_page(last)
  written = Page {
    id,
    page,
    pages: last,
    level: answer.level,
    total: answer.total,
    lists: Flat { value: lists },
  }

  if answer.is_resolved { :resolved(written) } else { :unresolved(written) }
}

fn answer_totals(history: History, report: ReportId, request: TotalsRequest) -> ReportReply
    fails Cause {
  TotalsRequest { id, page, .. } = request
  question = Question {
    target: request.target_date,
    include_closed: request.include_closed == true,
  }

  if Reports.kept_answer(report, question) is some(kept) { return page_of(kept.value, id, page) }
  whole = match Reports.find(report) {
    :whole(found) => found
    :incomplete(missing) => fail :incomplete(missing)
    :unknown => fail :unknown_report
  }

  answer = pages.answer_of(history, whole, question, page_room()) catch e {
    match e {
      Overflow(_) => fail :large_total
      Oversized(_) => fail :long_page_entry
    }
  }

  reply = page_of(answer, id, page)
  if answer.pages.size > 1 { Reports.keep_answer(report, Frozen.of(answer)) }
  reply
}

fn count_fields(document: json.Doc, names: [Str]) -> Int {
  names.count(name => document.root().get(name) is not none)
}

// Whether `document` is meant as a request about a report, even if it's malformed.
pub fn is_about_report(document: json.Doc) -> Bool {
  count_fields(document, ["report", "page", "piece", "pieces", "rows"]) > 0
    and document.root().get("code") is none
}

// A request with fields of both kinds is taken for the kind that leaves the fewest strays.
fn is_for_totals(document: json.Doc) -> Bool {
  count = count_fields(document, ["target_date", "page", "include_closed"])
  count > 0 and count >= count_fields(document, ["level", "piece", "pieces", "rows"])
}

// Says what's wrong with `datagram`, if it's a malformed request about a report. It's read again
// from its bytes, since a parsed document has no columns, and can't say which field is repeated.
pub fn fault_in(datagram: [u8]) -> Text? {
  options = json.Options { allow_duplicates: true, keep_deeper_raw: true }
  document = json.parse_with(datagram, options) catch _ { return none }
  if not is_about_report(document) { return none }
  if document.root().get("report") is none { return `"report": is missing` }

  {
    if is_for_totals(document) {
      _ = json.decode_strict<TotalsRequest>(datagram)
    } else {
      _ = json.decode_strict<PieceRequest>(datagram)
    }
  } catch e {
    return e.public_message()
  }

  none
}

pub fn respond(history: History, sender: Addr, document: json.Doc) -> Text
    fails json.Error | Cause {
  report = ReportId { owner: sender.unmapped(), name: document.at("report").text() }
  now = Clock.monotonic()
  Reports.note_request(report, now)
  reply = if is_for_totals(document) {
    answer_totals(history, report, document.root().decode_strict<TotalsRequest>())
  } else {
    store_piece(report, document.root().decode_strict<PieceRequest>(), now)
  }

  json.encode(reply)
}
