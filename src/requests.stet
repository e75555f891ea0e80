// The three kinds of request: which one a datagram is meant as, and what's wrong if it's malformed.
import json { Json }
import time { Date }
import ./history { Level }
import ./pieces { PieceNumber, ReportRow }
import ./refusals { Cause }
import ./translate { Count }

// The most that a datagram can carry over IPv4.
pub const max_datagram_size = 65_507

// This includes a request's token.
pub const max_request_size = 4096

pub data CodeRequest is Json {
  id: Int?,  // is copied to the reply, so that a client can match them up
  code: Text,
  level: Level?,
  date: Date,
  target_date: Date,
  count: Count?,
  token: Text?,
}

pub data PieceRequest is Json {
  id: Int?,
  report: Text,
  level: Level,
  piece: PieceNumber,
  pieces: PieceNumber,
  rows: List<ReportRow>,
  token: Text?,
} where piece <= pieces, "piece can't be more than pieces"

pub type PageNumber = Int where it >= 1

pub data TotalsRequest is Json {
  id: Int?,
  report: Text,
  target_date: Date,
  page: PageNumber,
  include_closed: Bool?,
  token: Text?,
}

// A datagram, and what can be read from it even if it's not a valid request.
pub type Envelope {
  pub readonly datagram: [u8],
  pub readonly id: Int?,
  pub readonly offered: List<Text>,  // may hold its token
  document: json.Doc?,               // is none if it isn't valid JSON, or repeats a field
}

const punctuation = ascii_set_where(c => not c.is_letter() and not c.is_digit())

pub fn envelope_of(datagram: [u8]) -> Envelope {
  document = json.parse(datagram) catch _ {
    // Any word may be the token. Without it, the sender couldn't be told what's wrong.
    text = datagram.utf8_lossy()
    words = text.split_in(punctuation).map(word => "{word}")
    return Envelope { datagram, id: none, offered: words, document: none }
  }

  Envelope {
    datagram,
    id: document.at("id").as_int(),
    offered: if document.at("token").as_text() is some(token) { [token] } else { [] },
    document,
  }
}

pub type Kind = code | piece | totals

fn has_field(document: json.Doc, name: Str) -> Bool { document.root().get(name) is not none }

fn count_fields(document: json.Doc, names: [Str]) -> Int {
  names.count(name => has_field(document, name))
}

// Goes only by the names of the fields, so a malformed request has a kind too. One with the fields
// of both a piece and a request for totals is taken for the kind that leaves the fewest strays.
fn kind_of(document: json.Doc) -> Kind fails Cause {
  if has_field(document, "code") { return :code }
  if not has_field(document, "report") {
    if count_fields(document, ["page", "piece", "pieces", "rows"]) == 0 { return :code }
    fail :malformed(`"report": is missing`)
  }

  for_totals = count_fields(document, ["target_date", "page", "include_closed"])
  for_piece = count_fields(document, ["level", "piece", "pieces", "rows"])
  if for_totals > 0 and for_totals >= for_piece { :totals } else { :piece }
}

pub fn Envelope.kind(self) -> Kind fails Cause {
  if @document is some(document) { return kind_of(document) }

  // It will be refused, but a repeated field can only be named if it's read as the right kind.
  options = json.Options { allow_duplicates: true, keep_deeper_raw: true }
  lenient = json.parse_with(@datagram, options) catch _ { return :code }
  kind_of(lenient)
}

pub fn Envelope.report_name(self) -> Str? { (try @document).at("report").as_text() }

pub fn Envelope.code_request(self) -> CodeRequest fails Cause {
  json.decode_strict<CodeRequest>(@datagram) catch e { fail :malformed("{e}") }
}

// Reads a PieceRequest or a TotalsRequest. That's done from the bytes, since a parsed document has
// no columns for a message to give. The message has a field's whole path, as in `rows[0].count`.
pub fn Envelope.report_request<T: Json + Owned>(self) -> T fails Cause {
  json.decode_strict<T>(@datagram) catch e { fail :malformed(e.public_message()) }
}
