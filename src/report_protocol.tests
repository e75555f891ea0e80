import ./history { History }
import ./load
import ./reports { Store }
import ./tokens { Tokens }

with Reports = Store()

const sample_file: [u8] = embed "../sample/history.csv"
const home = Addr.v4(0x7f00_0001)
const neighbor = Addr.v4(0x7f00_0002)

fn sample(more_rows: Str = "") -> History { load.from_csv(sample_file.utf8_lossy() + more_rows) }

fn send(request: Str, history: History = sample(), sender: Addr = home) -> Text {
  protocol.handle(history, Tokens(), sender, Clock.now(), request) else panic("there's a reply")
}

// `rows` are written as in "F100 2008-01-01 5, F101 2008-01-01 6".
fn piece(name: Str, rows: Str, number: Int = 1, pieces: Int = 1, level: Level = :facility) -> Text {
  objects = rows.split(',').map(row => {
    [code, date, count] = row.words().list()[..] else panic("a row has three values")
    "\{\"code\":\"{code}\",\"date\":\"{date}\",\"count\":{count}}"
  })

  "\{\"report\":\"{name}\",\"level\":\"{level}\",\"piece\":{number},\"pieces\":{pieces},"
    + "\"rows\":[{objects.join(",")}]}"
}

fn with_field(request: Str, field: Str) -> Text { "\{{field},{request[1..]}" }

fn stored(missing: Str) -> Text { "\{\"status\":\"stored\",\"missing\":[{missing}]}" }

fn error_of(reply: Str) -> Reason? {
  :refused(refused) = json.decode<Reply>(reply) else return none
  refused.error
}

test "a piece is stored, and is the same piece with another id, token or layout" {
  request = piece("a", "F100 2008-01-01 1", 1, 2)
  expect send(request) == stored("2")
  expect send(with_field(request, `"id":7, "token":"x"`).replace("F100", `\u0046100`))
    == `{"status":"stored","id":7,"missing":[2]}`
  expect send(with_field(piece("a", "F100 2008-01-01 2", 1, 2), `"id":8`))
    .starts_with(`{"status":"refused","id":8,"error":"conflict"`)
}

test "a malformed piece is refused, with its id, and stores nothing" {
  (right, wrong) = each(
    (`"report":"a"`, `"report":1`),
    (`"report":"a"`, `"report":null`),
    (`"report":"a",`, ""),
    (`"level":"facility",`, ""),
    (`"facility"`, "null"),
    (`"piece":1,`, ""),
    (`"piece":1`, `"piece":0`),
    (`"piece":1`, `"piece":3`),
    (`"piece":1`, `"piece":1,"page":1`),
    (`"pieces":2,`, ""),
    (`"pieces":2`, `"pieces":1001`),
    (`,"rows":[{"code":"F100","date":"2008-01-01","count":5}]`, ""),
    (`[{"code":"F100","date":"2008-01-01","count":5}]`, "null"),
    (`"code":"F100",`, ""),
    (`"date":"2008-01-01",`, ""),
    ("01-01", "02-30"),
    (`,"count":5`, ""),
    (":5", ":-1"),
    (":5", ":1.5"),
    (":5", ":5.0"),
    (":5", ":5e0"),
    (":5", ":9223372036854775808"),
    (":5", `:5,"cuont":5`),
  )
  request = with_field(piece("a", "F100 2008-01-01 5", 1, 2), `"id":4`)
  expect send(request.replace(right, wrong))
    .starts_with(`{"status":"refused","id":4,"error":"bad_request"`)
  expect send(piece("a", "F101 2008-01-01 1", 2, 3)) == stored("1,3")
}

test "a request about one code is refused as before if it also names a report" {
  request = `{"code":"F100","date":"2008-01-01","target_date":"2020-01-01","report":"a"}`
  expect send(request) == protocol.respond(sample(), request)
  expect error_of(send(request)) == :bad_request
}

test "nothing is stored without a needed token" {
  stranger = Addr.v4(0xc000_0201)
  tokens = Tokens()
  now = Clock.now()
  forged = protocol.handle(sample(), tokens, stranger, now, piece("a", "F100 2008-01-01 1", 1, 2))
  expect forged is some(text) and text.starts_with(`{"status":"token_needed"`)

  real =
    with_field(piece("a", "F100 2008-01-01 1", 2, 3), "\"token\":\"{tokens.issue(stranger, now)}\"")
  expect protocol.handle(sample(), tokens, stranger, now, real) == stored("1,3")
}

test "an IPv4 address is the same sender when it's written as IPv6" {
  expect send(piece("a", "F100 2008-01-01 1", 1, 2)) == stored("2")
  expect send(piece("a", "F100 2008-01-01 1", 2, 2), sender: :v6(0, 0xffff_7f00_0001)) == stored("")
  expect send(piece("a", "F100 2008-01-01 1", 2, 2), sender: neighbor) == stored("1")
}
