// Writes requests and reads replies for the other tests, as an analyst's tool would.
import addr { Addr }
import json
import ./fixtures { report_rows, sample }
import ./history { History, Level }
import ./parts { Part }
import ./protocol { Challenge, Denial }
import ./refusals { ErrorKind, Refusal }
import ./report_protocol { Page, ReportReply }
import ./tokens { Tokens }

pub const home = Addr.v4(0x7f00_0001)
pub const neighbor = Addr.v4(0x7f00_0002)
pub const stranger = Addr.v4(0xc000_0201)  // is on another machine, so it needs a token

pub fn send(request: Str, history: History = sample(), sender: Addr = home) -> Text {
  protocol.handle(history, Tokens(), sender, Clock.now(), request) else panic("there's a reply")
}

// `more` has any further fields, each after a comma.
pub fn code_request(code: Str, date: Str, target: Str, more: Str = "") -> Text {
  "\{\"code\":\"{code}\",\"date\":\"{date}\",\"target_date\":\"{target}\"{more}}"
}

// `rows` are written as `report_rows` reads them.
pub fn piece(
  name: Str,
  rows: Str,
  number: Int = 1,
  pieces: Int = 1,
  level: Level = :facility,
) -> Text {
  objects = report_rows(rows)
    .map(row => "\{\"code\":\"{row.code}\",\"date\":\"{row.date}\",\"count\":{row.count}}")
  "\{\"report\":\"{name}\",\"level\":\"{level}\",\"piece\":{number},\"pieces\":{pieces},"
    + "\"rows\":[{objects.join(",")}]}"
}

pub fn question(name: Str, target: Str, page: Int = 1) -> Text {
  "\{\"report\":\"{name}\",\"target_date\":\"{target}\",\"page\":{page}}"
}

pub fn with_field(request: Str, field: Str) -> Text { "\{{field},{request[1..]}" }

pub fn with_closed(request: Str, value: Str = "true") -> Text {
  with_field(request, "\"include_closed\":{value}")
}

pub fn stored(missing: Str) -> Text { "\{\"status\":\"stored\",\"missing\":[{missing}]}" }

pub fn refusal_in(reply: Str) -> Refusal {
  :refused(refusal) = json.decode<Denial>(reply) else panic("it's refused")
  refusal
}

pub fn error_of(reply: Str) -> ErrorKind { refusal_in(reply).error }

pub fn challenge_in(reply: Str) -> Challenge {
  :token_needed(challenge) = json.decode<Denial>(reply) else panic("it has a token")
  challenge
}

// Adds the token that `reply` asks for.
pub fn with_token(request: Str, reply: Str) -> Text {
  with_field(request, "\"token\":\"{challenge_in(reply).token}\"")
}

pub fn page_in(reply: Str) -> Page {
  (:resolved(page) | :unresolved(page)) =
    json.decode<ReportReply>(reply) else panic("it's answered")
  page
}

pub fn parts_in_words(parts: [Part]) -> Text {
  words = parts.map(part => {
    part.place.value.code
      + (part.amount.value.count.map(n => "={n}") else "")
      + (part.amount.value.at_least.map(n => ">={n}") else "")
      + (part.reason.map(reason => " {reason}") else "")
      + (part.date.map(date => " {date}") else "")
      + (part.counted_in.map(code => " in {code}") else "")
  })

  words.join(", ")
}

// Sums up an answer of one page, with a line for each list that isn't empty.
pub fn summary_of(reply: Str) -> List<Text> {
  page = page_in(reply)
  expect page.page == 1 and page.pages == 1

  lists = page.lists.value
  rejected = lists.rejected.map(row => "{row.piece}.{row.row} {row.code}={row.count} {row.error}")
  var lines: List<Text> = ["{json.parse(reply).at("status").text()} {page.total}"]
  for (label, words) in [
    ("matches", parts_in_words(lists.matches)),
    ("unmatched", parts_in_words(lists.unmatched)),
    ("unresolved", parts_in_words(lists.unresolved)),
    ("rejected", rejected.join(", ")),
    ("districts", parts_in_words(lists.districts else [])),
  ] {
    if not words.is_empty() { lines.push("{label} {words}") }
  }

  lines
}

pub fn summary(name: Str, target: Str, history: History = sample()) -> List<Text> {
  summary_of(send(question(name, target), history))
}
