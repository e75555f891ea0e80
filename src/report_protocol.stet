// The requests and replies about whole reports.
import addr { Addr }
import format { Flat }
import json { Json }
import time { Date }
import ./history { History, Level }
import ./pages { ReportAnswer, Lists, Oversized, Question }
import ./pieces { Piece, PieceNumber, ReportRow }
import ./protocol { Reason, Refusal, max_datagram_size }
import ./reports { ReportId, Reports }
import ./totals { Overflow }
import ./translate { Count }

pub data PieceRequest is Json {
  id: Int?,
  report: Text,
  level: Level,
  piece: PieceNumber,
  pieces: PieceNumber,
  rows: List<ReportRow>,
  token: Text?,
} where piece <= pieces, "piece can't be more than pieces"

pub type PageNumber = Int where it >= 1

pub data TotalsRequest is Json {
  id: Int?,
  report: Text,
  target_date: Date,
  page: PageNumber,
  include_closed: Bool?,
  token: Text?,
}

pub data Receipt is Json { id: Int?, missing: List<Int> }

pub data Page is Json {
  id: Int?,
  page: Int,
  pages: Int,
  level: Level,
  total: Count,
  lists: Flat<Lists>,
}

pub type ReportReply = stored(Receipt) | resolved(Page) | unresolved(Page) | refused(Refusal)
pub ReportReply is Json { tag = :member("status") }

fn refusal(
  id: Int?,
  reason: Reason,
  message: Str? = none,
  missing: List<Int>? = none,
) -> ReportReply {
  :refused(Refusal { id, error: reason, message: message else reason.message, missing })
}

fn store_piece(report: ReportId, request: PieceRequest, now: MonotonicTime) -> ReportReply {
  piece = Piece {
    level: request.level,
    number: request.piece,
    pieces: request.pieces,
    rows: request.rows,
  }

  match Reports.add(report, piece, now) {
    :stored(missing) => :stored(Receipt { id: request.id, missing })
    :conflict => refusal(request.id, :conflict)
    :full => refusal(request.id, :full)
  }
}

// The bytes that a page has for its entries. This allows for the longest `id`, so that the pages
// break at the same places for every request.
fn page_room() -> Int {
  most = Int.max_value()
  longest = Page {
    id: Int.min_value(),
    page: most,
    pages: most,
    level: :facility,
    total: most,
    lists: Flat { value: Lists.empty(has_districts: true) },
  }

  max_datagram_size - json.encode(ReportReply.unresolved(longest)).size
}

fn page_of(answer: ReportAnswer, id: Int?, page: PageNumber) -> ReportReply {
  claim match result {
    :resolved(shown) | :unresolved(shown) => answer.pages.get(page - 1) == shown.lists.value
      and shown.page == page
      and shown.pages == answer.pages.size
      and shown.total == answer.total
      and (result is :resolved(_)) == answer.is_resolved
    :refused(refused) => refused.error is :bad_request and page > answer.pages.size
    :stored(_) => false
  }

  last = answer.pages.size
  lists =
    answer.pages.get(page - 1) else return refusal(id, :bad_request, "the last page is {last}")
  written = Page {
    id,
    page,
    pages: last,
    level: answer.level,
    total: answer.total,
    lists: Flat { value: lists },
  }

  if answer.is_resolved { :resolved(written) } else { :unresolved(written) }
}

fn answer_totals(history: History, report: ReportId, request: TotalsRequest) -> ReportReply {
  TotalsRequest { id, page, .. } = request
  question = Question {
    target: request.target_date,
    include_closed: request.include_closed == true,
  }

  if Reports.kept_answer(report, question) is some(kept) { return page_of(kept.value, id, page) }
  whole = match Reports.find(report) {
    :whole(found) => found
    :incomplete(missing) => return refusal(id, :incomplete, missing: missing)
    :unknown => return refusal(id, :unknown_report)
  }

  answer = pages.answer_of(history, whole, question, page_room()) catch e {
    return refusal(id, :too_large, match e {
      Overflow(_) => "this report's counts add up to over 2^63 - 1"
      Oversized(_) => "a name or a code in the answer doesn't fit in a datagram"
    })
  }

  reply = page_of(answer, id, page)
  if answer.pages.size > 1 { Reports.keep_answer(report, Frozen.of(answer)) }
  reply
}

fn count_fields(document: json.Doc, names: [Str]) -> Int {
  names.count(name => document.root().get(name) is not none)
}

// Whether `document` is meant as a request about a report, even if it's malformed.
pub fn is_about_report(document: json.Doc) -> Bool {
  count_fields(document, ["report", "page", "piece", "pieces", "rows"]) > 0
    and document.root().get("code") is none
}

// A request with fields of both kinds is taken for the kind that leaves the fewest strays.
fn is_for_totals(document: json.Doc) -> Bool {
  count = count_fields(document, ["target_date", "page", "include_closed"])
  count > 0 and count >= count_fields(document, ["level", "piece", "pieces", "rows"])
}

// Says what's wrong with `datagram`, if it's a malformed request about a report. It's read again
// from its bytes, since a parsed document has no columns, and can't say which field is repeated.
pub fn fault_in(datagram: [u8]) -> Text? {
  options = json.Options { allow_duplicates: true, keep_deeper_raw: true }
  document = json.parse_with(datagram, options) catch _ { return none }
  if not is_about_report(document) { return none }
  if document.root().get("report") is none { return `"report": is missing` }

  {
    if is_for_totals(document) {
      _ = json.decode_strict<TotalsRequest>(datagram)
    } else {
      _ = json.decode_strict<PieceRequest>(datagram)
    }
  } catch e {
    return e.public_message()
  }

  none
}

pub fn respond(history: History, sender: Addr, document: json.Doc) -> Text fails json.Error {
  report = ReportId { owner: sender.unmapped(), name: document.at("report").text() }
  now = Clock.monotonic()
  Reports.note_request(report, now)
  reply = if is_for_totals(document) {
    answer_totals(history, report, document.root().decode_strict<TotalsRequest>())
  } else {
    store_piece(report, document.root().decode_strict<PieceRequest>(), now)
  }

  json.encode(reply)
}
