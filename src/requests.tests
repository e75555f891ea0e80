// What a malformed request is told.
import ./client { error_of, piece, question, refusal_in, send, stored, with_closed, with_field }
import ./reports { Reports, Store }

with Reports = Store()

// The message of the `bad_request` that `request` gets.
fn bad_request_message(request: Str) -> Text {
  refused = refusal_in(send(request))
  expect refused.error == :bad_request
  refused.message
}

// Each kind of object in a request about a report, with the members that it has to have.
table Shape | path: Str  | members: Str {
  totals    | ""         | `"report":"g","target_date":"2023-01-01","page":1`
  piece     | ""         | `"report":"g","level":"facility","piece":1,"pieces":1,"rows":[]`
  row       | "rows[0]." | `"code":"F100","date":"2008-01-01","count":1`
}

fn members_of(shape: Shape) -> List<Text> { shape.members.split(',').map(member => "{member}") }

test "a malformed piece is refused, with its id, and stores nothing" {
  (right, wrong) = each(
    (`"report":"a"`, `"report":1`),
    (`"report":"a"`, `"report":null`),
    (`"report":"a",`, ""),
    (`"level":"facility",`, ""),
    (`"facility"`, "null"),
    (`"piece":1,`, ""),
    (`"piece":1`, `"piece":0`),
    (`"piece":1`, `"piece":3`),
    (`"piece":1`, `"piece":1,"page":1`),
    (`"pieces":2,`, ""),
    (`"pieces":2`, `"pieces":1001`),
    (`,"rows":[{"code":"F100","date":"2008-01-01","count":5}]`, ""),
    (`[{"code":"F100","date":"2008-01-01","count":5}]`, "null"),
    (`"code":"F100",`, ""),
    (`"date":"2008-01-01",`, ""),
    ("01-01", "02-30"),
    (`,"count":5`, ""),
    (":5", ":-1"),
    (":5", ":1.5"),
    (":5", ":5.0"),
    (":5", ":5e0"),
    (":5", ":9223372036854775808"),
    (":5", `:5,"cuont":5`),
  )
  request = with_field(piece("a", "F100 2008-01-01 5", 1, 2), `"id":4`)
  expect send(request.replace(right, wrong))
    .starts_with(`{"status":"refused","id":4,"error":"bad_request"`)
  expect send(piece("a", "F101 2008-01-01 1", 2, 3)) == stored("1,3")
}

test "a request about one code is still read as one if it also names a report" {
  request = `{"code":"F100","date":"2008-01-01","target_date":"2020-01-01","report":"a"}`
  expect bad_request_message(request)
    == "the request isn't valid: line 1: the name at column 63 isn't allowed here"
}

test "a malformed request for totals is refused, with its id" {
  _ = send(piece("a", "F100 2008-01-01 1"))
  fields = each(
    `"page":1`,
    `"target_date":"2020-01-01"`,
    `"target_date":"2020-01-01","page":1,"level":"facility"`,
  )
  expect send("\{\"id\":4,\"report\":\"a\",{fields}}")
    .starts_with(`{"status":"refused","id":4,"error":"bad_request"`)
}

test "a page below 1 is refused before its report is looked up, and a later one isn't" {
  _ = send(piece("c", "F200 2015-01-01 5", 1, 2))
  expect error_of(send(question(each("c", "z"), "2020-01-01", 0))) == :bad_request
  expect error_of(send(question("c", "2020-01-01", 2))) == :incomplete
  expect error_of(send(question("z", "2020-01-01", 2))) == :unknown_report
}

test "a repeated or stray field is named, and nothing is stored" {
  one_row = piece("g", "F100 2008-01-01 1")
  (request, name) = each(
    (one_row.replace("}]", `,"count":2}]`), "count"),
    (one_row.replace("]}", `],"include_closed":true}`), "include_closed"),
    (one_row.replace("}]", `,"unit":"box"}]`), "unit"),
    (question("g", "2023-01-01").replace("}", `,"year":2008}`), "year"),
    (with_field(one_row, "\"nest\":{"[".repeat(500)}{"]".repeat(500)}"), `"nest"`),
  )
  expect bad_request_message(request).contains(name)
  expect error_of(send(question("g", "2023-01-01"))) == :unknown_report
}

test "in a mixed request, the kind with fewer fields is blamed, and in a tie it's the piece" {
  (request, name) = each(
    (`{"id":3,"report":"a","level":"facility","page":1}`, "level"),
    (`{"id":3,"report":"a","level":"facility","piece":1,"page":1}`, "page"),
  )
  expect bad_request_message(request).contains("\"{name}\": ")
  expect refusal_in(send(request)).id == 3
}

test "the refusal of a request that repeats a field has no id" {
  request = `{"id":3,"report":"a","target_date":"2020-01-01","page":1,"page":1}`
  expect bad_request_message(request).contains(`"page": `)
  expect refusal_in(send(request)).id is none
}

test "a request that only lacks its report is told so" {
  request = each(
    `{"page":1,"target_date":"2023-01-01"}`,
    `{"level":"facility","piece":1,"pieces":1,"rows":[]}`,
  )
  expect bad_request_message(request).ends_with(`"report": is missing`)
}

test "whatever field is added to a valid request, and wherever, it's the one that's blamed" (
  shape: Shape,
  place: u8,
  odd_name: Text,
) {
  odd_member = "{json.quote("{odd_name.first_bytes(500)}!")}:null"
  repeats = ["id", "token", "include_closed"].map(name => "\"{name}\":null,\"{name}\":null")
  for added in Shape.all.flat_map(members_of) + repeats + [odd_member, `"":1`] {
    // With a code of its own, a request isn't about a report.
    if added.starts_with(`"code"`) and shape is not :row { continue }

    var members = members_of(shape)
    members.insert(place % (members.size + 1), added)
    var request = "\{{members.join(",")}}"
    if shape is :row {
      request = "\{{Shape.piece.members}}".replace("[]", "[{request}]")
    }

    name = added[1..].cut('"').0
    var offset = request.find_bytes(added) else panic("it was added")

    // If a name has quotes inside it, the JSON library points to the last of them.
    if added == odd_member {
      offset += added.cut_last('!').0.find_last('"') else panic("a name begins with a quote")
    }

    column = request[..offset].char_count() + 1
    message = bad_request_message(request)
    expect message.contains("\"{shape.path}{name}\": ") or message.contains("column {column} ")
  }
}

test "a request with any field that only a report has is told that report is missing" {
  name = each("page", "piece", "pieces", "rows")
  others = each("", `"target_date":"2023-01-01",`, `"level":"x",`, `"date":1,"unit":2,`)
  expect bad_request_message("\{{others}\"{name}\":{each("1", "null")}}")
    .ends_with(`"report": is missing`)
}

test "include_closed can't be text or a number, or be in another kind of request" {
  _ = send(piece("a", "F100 2008-01-01 101"))
  for value in [`"yes"`, `"true"`, "1", "0", "[]"] {
    expect error_of(send(with_closed(question("a", "2023-01-01"), value))) == :bad_request
  }

  one_code = `{"code":"F201","date":"2015-01-01","target_date":"2023-01-01"}`
  for value in ["true", "false", "null"] {
    expect error_of(send(with_closed(piece("g", "F100 2008-01-01 101"), value))) == :bad_request
    expect error_of(send(with_closed(question("g", "2023-01-01")))) == :unknown_report
    expect error_of(send(with_closed(one_code, value))) == :bad_request
  }
}
