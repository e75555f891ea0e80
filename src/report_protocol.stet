// The requests and replies about whole reports.
import addr { Addr }
import format { Flat }
import json { Json }
import time { Date }
import ./history { History, Level }
import ./pages { Lists, Oversized }
import ./protocol { Reason, Refusal, max_reply_size }
import ./reports { Piece, PieceNumber, ReportId, Reports, Row, Whole }
import ./totals { Overflow }
import ./translate { Count }

pub data PieceRequest is Json {
  id: Int?,
  report: Text,
  level: Level,
  piece: PieceNumber,
  pieces: PieceNumber,
  rows: List<Row>,
  token: Text?,
} where piece <= pieces, "piece can't be more than pieces"

pub type PageNumber = Int where it >= 1

pub data TotalsRequest is Json {
  id: Int?,
  report: Text,
  target_date: Date,
  page: PageNumber,
  token: Text?,
}

pub data Receipt is Json { id: Int?, missing: List<Int> }

pub data Page is Json {
  id: Int?,
  page: Int,
  pages: Int,
  level: Level,
  total: Count,
  lists: Flat<Lists>,
}

pub type Reply = stored(Receipt) | resolved(Page) | unresolved(Page) | refused(Refusal)
pub Reply is Json { tag = :member("status") }

fn refusal(id: Int?, reason: Reason, message: Str? = none, missing: List<Int>? = none) -> Reply {
  :refused(Refusal { id, error: reason, message: message else reason.message, missing })
}

fn store_piece(report: ReportId, request: PieceRequest, now: MonotonicTime) -> Reply {
  piece = Piece {
    level: request.level,
    number: request.piece,
    pieces: request.pieces,
    rows: request.rows,
  }

  match Reports.add(report, piece, now) {
    :stored(missing) => :stored(Receipt { id: request.id, missing })
    :conflict => refusal(request.id, :conflict)
    :full => refusal(request.id, :full)
  }
}

// The bytes that a page has for its entries. This allows for the longest `id`, so that the pages
// break at the same places for every request.
fn page_room() -> Int {
  most = Int.max_value()
  longest = Page {
    id: Int.min_value(),
    page: most,
    pages: most,
    level: :facility,
    total: most,
    lists: Flat { value: Lists.empty(has_districts: true) },
  }

  max_reply_size - json.encode(Reply.unresolved(longest)).size
}

fn page_of(history: History, report: Whole, request: TotalsRequest) -> Reply {
  TotalsRequest { id, target_date, page, .. } = request
  found = totals.totals_of(history, report.level, report.pieces, target_date) catch Overflow(_) {
    return refusal(id, :too_large, "this report's counts add up to over 2^63 - 1")
  }

  all = pages.pages_of(history, target_date, found, page_room()) catch Oversized(_) {
    return refusal(id, :too_large, "a name or a code in the answer doesn't fit in a datagram")
  }

  lists = all.get(page - 1) else return refusal(id, :bad_request, "the last page is {all.size}")
  written = Page {
    id,
    page,
    pages: all.size,
    level: report.level,
    total: found.total,
    lists: Flat { value: lists },
  }

  if found.unresolved.is_empty() and found.rejected.is_empty() {
    :resolved(written)
  } else {
    :unresolved(written)
  }
}

fn answer_totals(history: History, report: ReportId, request: TotalsRequest) -> Reply {
  match Reports.find(report) {
    :whole(whole) => page_of(history, whole, request)
    :incomplete(missing) => refusal(request.id, :incomplete, missing: missing)
    :unknown => refusal(request.id, :unknown_report)
  }
}

// Whether `document` is meant as a request about a report, even if it's malformed.
pub fn is_about_report(document: json.Doc) -> Bool {
  document.root().get("report") is not none and document.root().get("code") is none
}

fn reply_to(history: History, sender: Addr, document: json.Doc) -> Reply fails json.Error {
  report = ReportId { owner: sender.unmapped(), name: document.at("report").text() }
  now = Clock.monotonic()
  Reports.note_request(report, now)
  if document.at("target_date").has_value() or document.at("page").has_value() {
    answer_totals(history, report, document.root().decode_strict<TotalsRequest>())
  } else {
    store_piece(report, document.root().decode_strict<PieceRequest>(), now)
  }
}

pub fn respond(history: History, sender: Addr, document: json.Doc) -> Text {
  reply = reply_to(history, sender, document) catch e {
    :refused(protocol.bad_request(document.at("id").as_int(), e))
  }

  json.encode(reply)
}
