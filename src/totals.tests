// Where a report's rows end up, and what they add up to.
import ./client { error_of, neighbor, page_in, piece, question, send, stored, summary }
import ./fixtures { day, history_of, portions_in_words, report_rows }
import ./reports { Reports, Store }

with Reports = Store()

fn facility_totals(history: History, rows: Str, target: Str) -> Totals {
  totals_of(history, :facility, [report_rows(rows)], day(target))
}

const reuse = """
  2000-01-01,district,open,,D,Huye
  2000-01-01,facility,open,,F2,Rango,D
  2000-01-01,facility,open,,F10,Save,D
  2002-01-01,facility,close,F2
  2003-01-01,facility,open,,F2,Sovu,D
  2004-01-01,facility,close,F2
  2005-01-01,facility,close,F10
  2030-01-01,facility,open,,F2,Mbazi,D
  """

test "a reused code's holders have an entry each, sorted by code as text and then by date" {
  history = history_of(reuse)
  rows = "F2 2030-01-01 1, F2 2003-01-01 2, F2 2000-01-01 4, F10 2000-01-01 8, F2 2001-01-01 16"
  expect portions_in_words(history, facility_totals(history, rows, "2006-01-01").unmatched)
    == ["F10=8", "F2=20", "F2=2", "F2=1"]
}

test "a rejected row is listed with its place in the report, and doesn't stop the others" {
  history = history_of(reuse)
  pieces = [report_rows("F2 2000-01-01 1, F9 2000-01-01 2"), [], report_rows("D 2000-01-01 4")]
  totals = totals_of(history, :facility, pieces, day("2001-01-01"))
  expect totals.total == 7 and portions_in_words(history, totals.matches) == ["F2=1"]
  expect totals.rejected == [
    Rejection { piece: 1, row: 2, code: "F9", count: 2, error: :unknown_code },
    Rejection { piece: 3, row: 1, code: "D", count: 4, error: :not_in_use },
  ]
}

test "a rejected row's count can make the total too large" {
  rows = "F2 2000-01-01 {Int.max_value()}, F9 2000-01-01 1"
  expect facility_totals(history_of(reuse), rows, "2001-01-01") fails Overflow {}
}

test "twelve counts of 1 are divided once, and only their sender can see them" {
  monthly = List.filled_by(12, month => "F100 2008-{(month + 1).zero_pad(2)}-01 1")
  expect send(piece("a", monthly.join(","))) == stored("")
  huye = `"district":"D24","district_name":"Huye"`
  answer = `{"status":"resolved","page":1,"pages":1,"level":"facility","total":12,"matches":[`
    + `{"code":"F200","name":"Rango Health Centre",`
    + huye
    + `,"count":7},`
    + `{"code":"F201","name":"Tumba Health Post",`
    + huye
    + `,"count":5}],`
    + `"unmatched":[],"unresolved":[],"rejected":[],`
    + `"districts":[{"code":"D24","name":"Huye","count":12}]}`
  expect send(question("a", "2020-01-01")) == answer
  expect error_of(send(question("a", "2020-01-01", each(2, 0, -1, Int.max_value()))))
    == :bad_request

  expect error_of(send(question("a", "2020-01-01"), sender: neighbor)) == :unknown_report
  expect send(piece("a", "F101 2008-01-01 9"), sender: neighbor) == stored("")
  expect send(question("a", "2020-01-01")) == answer
}

test "each row counts once, whatever the order of the pieces, and rejected rows are listed" {
  second = "F100 2015-01-01 7, F999 2008-01-01 3"
  expect send(piece("b", "F100 2012-01-01 4, F200 2011-01-01 10", 3, 3)) == stored("1,2")
  early = send(question("b", "2023-01-01"))
  expect error_of(early) == :incomplete and early.ends_with(`"missing":[1,2]}`)
  for _ in 0..2 {
    expect send(piece("b", "F100 2008-01-01 101", 1, 3)) == stored("2")
  }

  expect error_of(send(piece("b", "F100 2008-01-01 102", 1, 3))) == :conflict
  expect error_of(send(piece("b", second, 2, 4))) == :conflict
  expect error_of(send(piece("b", second, 4, 3))) == :bad_request
  expect send(piece("b", second, 2, 3)) == stored("")

  expect summary("b", "2023-01-01") == [
    "unresolved 125",
    "matches F100=7, F200=71",
    "unmatched F201=40 closed 2022-01-01",
    "rejected 2.2 F999=3 unknown_code, 3.1 F100=4 not_in_use",
    "districts D22=7, D24=71",
  ]
  expect send(question("b", "2023-01-01")).contains(`"code":"F100","name":"Ndora Health Post"`)
}

test "rows from before and after the target date are added up" {
  _ = send(
    piece("c", "F100 2008-01-01 50, F200 2020-01-01 30, F201 2020-01-01 20, F100 2020-01-01 9")
  )
  (target, matches) = each(("2009-01-01", "F100=100"), ("2011-01-01", "F200=60, F201=40"))
  expect summary("c", target) == [
    "resolved 109",
    "matches {matches}",
    "unmatched F100=9 not_yet_open 2014-01-01",
    "districts D24=100",
  ]

  lists = page_in(send(question("c", target))).lists.value
  expect lists.matches[0].place.value.name == "Rango Health Centre"
  expect lists.unmatched[0].place.value.name == "Ndora Health Post"
}

test "a report of districts starts from districts" {
  rows = "D12 2002-01-01 2, D12 2003-01-01 2, D10 2002-01-01 10, F100 2002-01-01 1"
  _ = send(piece("e", rows, level: :district))
  expect summary("e", "2007-01-01")
    == ["unresolved 15", "matches D22=3, D24=11", "rejected 1.4 F100=1 not_in_use"]
  expect not send(question("e", "2007-01-01")).contains(`"districts"`)
}

test "a report's counts can add up to 2^63 - 1, and no more" {
  most = Int.max_value()
  expect send(piece("f", "F100 2008-01-01 {most}, F101 2008-01-01 1")) == stored("")
  expect error_of(send(question("f", "2020-01-01"))) == :too_large

  _ = send(piece("g", "F100 2008-01-01 {most}, F101 2008-01-01 0"))
  expect summary("g", "2020-01-01") == [
    "resolved {most}",
    "matches F200=5534023222112865484, F201=3689348814741910323, F202=0",
    "districts D24={most}",
  ]
}

test "a report with no rows has one empty page" {
  expect send(`{"report":"","level":"facility","piece":1,"pieces":1,"rows":[]}`) == stored("")
  expect summary("", "2020-01-01") == ["resolved 0"]
}
