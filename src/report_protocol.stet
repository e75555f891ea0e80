// The requests and replies about whole reports.
import addr { Addr }
import json { Json }
import ./history { Level }
import ./protocol { Reason, Refusal }
import ./reports { Piece, PieceNumber, ReportId, Reports, Row }

pub data PieceRequest is Json {
  id: Int?,
  report: Text,
  level: Level,
  piece: PieceNumber,
  pieces: PieceNumber,
  rows: List<Row>,
  token: Text?,
} where piece <= pieces, "piece can't be more than pieces"

pub data Receipt is Json { id: Int?, missing: List<Int> }
pub type Reply = stored(Receipt) | refused(Refusal)
pub Reply is Json { tag = :member("status") }

fn refusal(id: Int?, reason: Reason) -> Reply {
  :refused(Refusal { id, error: reason, message: reason.message })
}

fn store_piece(report: ReportId, request: PieceRequest, now: MonotonicTime) -> Reply {
  piece = Piece {
    level: request.level,
    number: request.piece,
    pieces: request.pieces,
    rows: request.rows,
  }

  match Reports.add(report, piece, now) {
    :stored(missing) => :stored(Receipt { id: request.id, missing })
    :conflict => refusal(request.id, :conflict)
    :full => refusal(request.id, :full)
  }
}

// Whether `document` is meant as a request about a report, even if it's malformed.
pub fn is_about_report(document: json.Doc) -> Bool {
  document.root().get("report") is not none and document.root().get("code") is none
}

fn reply_to(sender: Addr, document: json.Doc) -> Reply fails json.Error {
  report = ReportId { owner: sender.unmapped(), name: document.at("report").text() }
  now = Clock.monotonic()
  Reports.note_request(report, now)
  store_piece(report, document.root().decode_strict<PieceRequest>(), now)
}

pub fn respond(sender: Addr, document: json.Doc) -> Text {
  reply = reply_to(sender, document) catch e {
    :refused(protocol.bad_request(document.at("id").as_int(), e))
  }

  json.encode(reply)
}
