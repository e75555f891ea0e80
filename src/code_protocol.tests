import ./client { code_request, error_of, send }
import ./fixtures { history_of }
import ./reports { Reports, Store }

with Reports = Store()

const rows = """
  2000-01-01,district,open,,D1,Butare
  2000-01-01,facility,open,,F1,Rango,D1
  2006-01-01,district,rename,D1,D2,Huye
  2006-01-01,facility,open,,D2,Mbazi,D2
  2010-01-01,facility,split,F1,F2,Save,D2,60
  2010-01-01,facility,split,F1,F3,Sovu,D2,40
  2015-01-01,facility,close,F3
  2020-01-01,district,split,D2,D2,Huye
  2020-01-01,district,split,D2,D3,Gisagara
  """

const reform = """
  2000-01-01,district,open,,D1,Butare
  2000-01-01,district,open,,D2,Huye
  2000-01-01,facility,open,,F1,Rango,D1
  2000-01-01,facility,open,,F2,Save,D2
  2005-01-01,facility,transfer,F1,F1,Rango,D2
  2010-01-01,facility,merge,F1,F3,Sovu,D2,,3
  2010-01-01,facility,merge,F2,F3,Sovu,D2,,1
  2015-01-01,facility,split,F3,F4,Mbazi,D2
  2015-01-01,facility,split,F3,F5,Tumba,D2
  2020-01-01,facility,rename,F4,F6,Mbazi,D2
  """

fn ask(code: Str, date: Str, target: Str, more: Str = "") -> Text {
  send(code_request(code, date, target, more), history_of(rows))
}

fn one_line(text: Str) -> Text { text.lines().map(line => line.trim()).join("") }

// Sums up each change that a count of 8 crosses in `reform`, as in "merge F3 F1 share=3 count=6".
fn changes_of(code: Str, date: Str, target: Str) -> List<Text> {
  request = code_request(code, date, target, `,"count":8`)
  (:resolved(found) | :unresolved(found)) =
    json.decode<CodeReply>(send(request, history_of(reform))) else panic("the request is answered")
  found.changes.map(each => {
    "{each.change} {each.from.code} {each.to.code}"
      + (each.share.map(n => " share={n}") else "")
      + (each.amount.value.count.map(n => " count={n}") else "")
      + (each.amount.value.at_least.map(n => " at_least={n}") else "")
  })
}

test "an answer has the codes, their districts, the changes and the divided count" {
  rango = `"code":"F1","name":"Rango","district":"D1","district_name":"Butare"`
  rango_later = `"code":"F1","name":"Rango","district":"D2","district_name":"Huye"`
  save = `"code":"F2","name":"Save","district":"D2","district_name":"Huye"`
  sovu = `"code":"F3","name":"Sovu","district":"D2","district_name":"Huye"`
  expect ask("F1", "2001-01-01", "2016-01-01", `,"count":101,"id":3`) == one_line("""
    \{"status":"resolved","id":3,"level":"facility","source":\{{rango}},
    "matches":[\{{save},"count":61}],
    "unmatched":[\{{sovu},"reason":"closed","date":"2015-01-01","count":40}],
    "unresolved":[],
    "changes":[
      \{"date":"2006-01-01","change":"district_change","from":\{{rango}},"to":\{{rango_later}},
        "count":101},
      \{"date":"2010-01-01","change":"split","from":\{{rango_later}},"to":\{{save}},
        "share":60,"count":61},
      \{"date":"2010-01-01","change":"split","from":\{{rango_later}},"to":\{{sovu}},
        "share":40,"count":40}]}
    """)
}

test "a split without shares is unresolved, and its parts get no count" {
  reply = ask("D1", "2001-01-01", "2020-01-01", `,"count":9`)
  expect reply.starts_with(`{"status":"unresolved"`)
  expect reply.contains(one_line("""
    "matches":[\{"code":"D2","name":"Huye","at_least":0},\{"code":"D3","name":"Gisagara","at_least":0}],
    "unmatched":[],
    "unresolved":[\{"code":"D2","name":"Huye","reason":"no_shares","date":"2020-01-01","count":9}]
    """))
}

test "each change is shown as what it was" {
  expect changes_of("F1", "2000-01-01", "2010-01-01")
    == ["transfer F1 F1 count=8", "merge F1 F3 count=8"]
}

test "going back across a merger shows its back shares" {
  expect changes_of("F3", "2010-01-01", "2000-01-01")
    == ["merge F3 F1 share=3 count=6", "merge F3 F2 share=1 count=2", "transfer F1 F1 count=6"]
}

test "every change at or beyond an unresolved split has at_least, and no count" {
  expect changes_of("F3", "2010-01-01", "2020-01-01")
    == ["split F3 F4 at_least=0", "split F3 F5 at_least=0", "rename F4 F6 at_least=0"]
}

test "a request with no count gets no amounts" {
  reply = ask("D1", "2001-01-01", "2020-01-01")
  expect reply.starts_with(`{"status":"unresolved"`)
  expect not reply.contains("count") and not reply.contains("at_least")
}

test "a target before an opening has no match" {
  expect ask("F2", "2012-01-01", "1999-12-31")
    .contains(`"reason":"not_yet_open","date":"2000-01-01"`)
}

test "a code has to have been in use on its date" {
  expect error_of(ask("F9", "2001-01-01", "2001-01-01")) == :unknown_code
  expect error_of(ask("F1", each("1999-12-31", "2010-01-01"), "2001-01-01")) == :not_in_use
  expect error_of(ask("F1", "2001-01-01", "2001-01-01", `,"level":"district"`)) == :not_in_use
}

test "a code that a facility and a district share needs a level" {
  expect error_of(ask("D2", "2007-01-01", "2007-01-01")) == :ambiguous_code
  expect ask("D2", "2007-01-01", "2007-01-01", `,"level":"facility"`).contains("Mbazi")
  expect not ask("D2", "2007-01-01", "2007-01-01", `,"level":"district"`).contains("Mbazi")
}

test "an invalid request is refused, with its id" {
  field =
    each(`"count":-1`, `"count":1.5`, `"count":9223372036854775808`, `"cuont":1`, `"level":"x"`)
  expect ask("F1", "2001-01-01", "2001-01-01", ",{field},\"id\":4")
    .starts_with(`{"status":"refused","id":4,"error":"bad_request"`)
  expect error_of(ask("F1", "2001-02-29", "2001-01-01")) == :bad_request
}

test "an answer that's too large for a datagram is refused" {
  parts = List.filled_by(each(600, 1001), i => "2001-01-01,district,split,D,P{i},Part,,1")
  history = history_of("2000-01-01,district,open,,D,Whole\n{parts.join("\n")}")
  reply = send(code_request("D", "2000-01-01", "2001-01-01"), history)
  expect error_of(reply) == :too_large
}
