// Requests and replies, each of which is one JSON object in one datagram.
import json { Json }
import time { Date }
import ./history { History, HolderId, Level }

pub data Request is Json {
  id: Int?,  // is copied to the reply, so that a client can match them up
  code: Text,
  level: Level?,
  date: Date,
}

pub data Place is Json { code: Text, name: Text, district: Text?, district_name: Text? }
pub data Answer is Json { id: Int?, level: Level, source: Place }
pub data Refusal is Json { id: Int?, error: Reason, message: Text }
pub type Reply = resolved(Answer) | refused(Refusal)
pub Reply is Json { tag = :member("status") }

pub table Reason | message: Str {
  bad_request    | "the request isn't valid"
  unknown_code   | "the history doesn't have this code"
  not_in_use     | "this code wasn't in use on that date"
  ambiguous_code | "a facility and a district both had this code on that date, so give a level"
}

// Every reply begins like this, and no request does.
const reply_prefix = `{"status":`

// Anything else is ignored, or two servers could answer each other's refusals forever.
pub fn is_request(datagram: [u8]) -> Bool {
  datagram.trim_start().starts_with("\{") and not datagram.starts_with(reply_prefix)
}

fn place(history: History, id: HolderId) -> Place {
  holder = history.holders[id]
  Place {
    code: holder.code,
    name: holder.name,
    district: holder.district.map(district => history.holders[district].code),
    district_name: holder.district.map(district => history.holders[district].name),
  }
}

fn find_source(history: History, request: Request) -> HolderId fails Reason {
  if not history.has_code(request.code) { fail :unknown_code }
  found = history.holders_on(request.code, request.date)
    .filter(id => request.level is none or request.level == history.holders[id].level)
  match found {
    [] => fail :not_in_use
    [only] => only
    else => fail :ambiguous_code
  }
}

fn answer(history: History, request: Request) -> Answer fails Reason {
  source = find_source(history, request)
  Answer { id: request.id, level: history.holders[source].level, source: place(history, source) }
}

// Finds the id even in a request that's otherwise invalid.
fn id_of(datagram: [u8]) -> Int? {
  document = json.parse(datagram) catch _ { return none }
  document.at("id").as_int()
}

fn reply_to(history: History, datagram: [u8]) -> Reply {
  request = json.decode_strict<Request>(datagram) catch e {
    message = "{Reason.bad_request.message}: {e}"
    return :refused(Refusal { id: id_of(datagram), error: :bad_request, message })
  }

  found = answer(history, request) catch reason {
    return :refused(Refusal { id: request.id, error: reason, message: reason.message })
  }

  :resolved(found)
}

pub fn respond(history: History, datagram: [u8]) -> Text {
  json.encode(reply_to(history, datagram))
}
