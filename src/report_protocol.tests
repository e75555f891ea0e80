import tasks
import ./client {
  error_of, neighbor, page_in, parts_in_words, piece, question, send, stored, summary, summary_of,
  with_closed, with_field,
}
import ./fixtures { history_of, sample }
import ./history { History }
import ./protocol { Part }
import ./reports { Store }

with Reports = Store()

fn monthly_rows(code: Str) -> List<Text> {
  List.filled_by(12, month => "{code} 2008-{(month + 1).zero_pad(2)}-01 1")
}

test "twelve counts of 1 are divided once, and only their sender can see them" {
  expect send(piece("a", monthly_rows("F100").join(","))) == stored("")
  huye = `"district":"D24","district_name":"Huye"`
  answer = `{"status":"resolved","page":1,"pages":1,"level":"facility","total":12,"matches":[`
    + `{"code":"F200","name":"Rango Health Centre",`
    + huye
    + `,"count":7},`
    + `{"code":"F201","name":"Tumba Health Post",`
    + huye
    + `,"count":5}],`
    + `"unmatched":[],"unresolved":[],"rejected":[],`
    + `"districts":[{"code":"D24","name":"Huye","count":12}]}`
  expect send(question("a", "2020-01-01")) == answer
  expect error_of(send(question("a", "2020-01-01", each(2, 0, -1, Int.max_value()))))
    == :bad_request

  expect error_of(send(question("a", "2020-01-01"), sender: neighbor)) == :unknown_report
  expect send(piece("a", "F101 2008-01-01 9"), sender: neighbor) == stored("")
  expect send(question("a", "2020-01-01")) == answer
}

test "each row counts once, whatever the order of the pieces, and rejected rows are listed" {
  second = "F100 2015-01-01 7, F999 2008-01-01 3"
  expect send(piece("b", "F100 2012-01-01 4, F200 2011-01-01 10", 3, 3)) == stored("1,2")
  early = send(question("b", "2023-01-01"))
  expect error_of(early) == :incomplete and early.ends_with(`"missing":[1,2]}`)
  for _ in 0..2 {
    expect send(piece("b", "F100 2008-01-01 101", 1, 3)) == stored("2")
  }

  expect error_of(send(piece("b", "F100 2008-01-01 102", 1, 3))) == :conflict
  expect error_of(send(piece("b", second, 2, 4))) == :conflict
  expect error_of(send(piece("b", second, 4, 3))) == :bad_request
  expect send(piece("b", second, 2, 3)) == stored("")

  expect summary("b", "2023-01-01") == [
    "unresolved 125",
    "matches F100=7, F200=71",
    "unmatched F201=40 closed 2022-01-01",
    "rejected 2.2 F999=3 unknown_code, 3.1 F100=4 not_in_use",
    "districts D22=7, D24=71",
  ]
  expect send(question("b", "2023-01-01")).contains(`"code":"F100","name":"Ndora Health Post"`)
}

test "rows from before and after the target date are added up" {
  _ = send(
    piece("c", "F100 2008-01-01 50, F200 2020-01-01 30, F201 2020-01-01 20, F100 2020-01-01 9")
  )
  (target, matches) = each(("2009-01-01", "F100=100"), ("2011-01-01", "F200=60, F201=40"))
  expect summary("c", target) == [
    "resolved 109",
    "matches {matches}",
    "unmatched F100=9 not_yet_open 2014-01-01",
    "districts D24=100",
  ]

  lists = page_in(send(question("c", target))).lists.value
  expect lists.matches[0].place.value.name == "Rango Health Centre"
  expect lists.unmatched[0].place.value.name == "Ndora Health Post"
}

const around_a_split = "F102 2008-01-01 80, F203 2019-01-01 5, F101 2008-01-01 6"

test "what's held at an unresolved split is counted in the district that has all its parts" {
  _ = send(piece("d", around_a_split))
  expect summary("d", "2020-01-01") == [
    "unresolved 91",
    "matches F102>=0, F202=6, F203>=5",
    "unresolved F102=80 no_shares 2018-01-01 in D22",
    "districts D22=85, D24=6",
  ]
}

test "it's in no district if a part moves to another, and both districts get at_least" {
  history = sample("2019-06-01,facility,transfer,F203,F203,Munazi Health Post,D24,,")
  _ = send(piece("d", around_a_split), history)
  expect summary("d", "2020-01-01", history) == [
    "unresolved 91",
    "matches F102>=0, F202=6, F203>=5",
    "unresolved F102=80 no_shares 2018-01-01",
    "districts D22>=0, D24>=11",
  ]
}

test "it's in no district if a part is closed" {
  history = sample("2019-06-01,facility,close,F203,,,,,")
  _ = send(piece("d", around_a_split), history)
  expect summary("d", "2020-01-01", history) == [
    "unresolved 91",
    "matches F102>=0, F202=6",
    "unmatched F203>=5 closed 2019-06-01",
    "unresolved F102=80 no_shares 2018-01-01",
    "districts D22>=0, D24=6",
  ]
}

test "a second unresolved split is counted in its district, even if the first isn't" {
  history = sample("""
    2019-06-01,facility,split,F203,F204,Mbazi,D24,,
    2019-06-01,facility,split,F203,F205,Sovu,D24,,
    """)
  _ = send(piece("d", around_a_split), history)
  expect summary("d", "2020-01-01", history)[2..] == [
    "unresolved F102=80 no_shares 2018-01-01, F203>=5 no_shares 2019-06-01 in D24",
    "districts D22>=0, D24>=11",
  ]
}

test "a report of districts starts from districts" {
  rows = "D12 2002-01-01 2, D12 2003-01-01 2, D10 2002-01-01 10, F100 2002-01-01 1"
  _ = send(piece("e", rows, level: :district))
  expect summary("e", "2007-01-01")
    == ["unresolved 15", "matches D22=3, D24=11", "rejected 1.4 F100=1 not_in_use"]
  expect not send(question("e", "2007-01-01")).contains(`"districts"`)
}

test "a report's counts can add up to 2^63 - 1, and no more" {
  most = Int.max_value()
  expect send(piece("f", "F100 2008-01-01 {most}, F101 2008-01-01 1")) == stored("")
  expect error_of(send(question("f", "2020-01-01"))) == :too_large

  _ = send(piece("g", "F100 2008-01-01 {most}, F101 2008-01-01 0"))
  expect summary("g", "2020-01-01") == [
    "resolved {most}",
    "matches F200=5534023222112865484, F201=3689348814741910323, F202=0",
    "districts D24={most}",
  ]
}

test "a report with no rows has one empty page" {
  expect send(`{"report":"","level":"facility","piece":1,"pieces":1,"rows":[]}`) == stored("")
  expect summary("", "2020-01-01") == ["resolved 0"]
}

// A report of one row, whose district is split into a part for each name.
fn wide_split(names: [Text]) -> History {
  parts =
    List.filled_by(names.size, i => "2001-01-01,district,split,D,P{i.zero_pad(4)},{names[i]},,1")
  history = history_of("2000-01-01,district,open,,D,Whole\n{parts.join("\n")}")
  _ = send(piece("wide", "D 2000-01-01 {names.size}, X 2000-01-01 1", level: :district), history)
  history
}

test "a long answer comes in pages that fit, and that break at the same places for any id" {
  history = wide_split(List.filled(1200, "n".repeat(100)))
  var listed = List<Part>()
  for (number, id) in [(1, Int.min_value()), (2, 0), (3, 123_456)] {
    reply = send(with_field(question("wide", "2001-01-01", number), "\"id\":{id}"), history)
    expect reply.size <= max_datagram_size and reply.starts_with(`{"status":"unresolved"`)

    page = page_in(reply)
    expect page.id == id and page.page == number and page.pages == 3 and page.total == 1201
    expect page.lists.value.rejected.size == if number == 3 { 1 } else { 0 }
    listed.append(page.lists.value.matches)
  }

  expect parts_in_words(listed) == List.filled_by(1200, i => "P{i.zero_pad(4)}=1").join(", ")
}

test "a long answer is only given again for the same sender, report and target date" {
  history = wide_split(List.filled(3, "n".repeat(30_000)))
  request = question("wide", "2001-01-01")
  first = send(request, history)
  expect page_in(first).pages == 2
  expect error_of(send(request, history, neighbor)) == :unknown_report
  expect error_of(send(question("other", "2001-01-01"), history)) == :unknown_report
  expect parts_in_words(page_in(send(question("wide", "2000-01-01"), history)).lists.value.matches)
    == "D=3"
  expect send(request, history) == first

  // Another long answer takes its place.
  _ = send(piece("wide", "D 2000-01-01 6", level: :district), history, neighbor)
  expect page_in(send(request, history, neighbor)).total == 6
  expect send(request, history) == first

  // Its name is used again, once it's forgotten.
  _ = tasks.sleep(10m)
  expect error_of(send(request, history)) == :unknown_report
  _ = send(piece("wide", "D 2000-01-01 9", level: :district), history)
  expect page_in(send(request, history)).total == 9
}

test "an answer is refused if one of its entries is too long for a page" {
  longest = page_room() - `{"code":"P0000","name":"","count":1},`.size
  extra = each(0, 1)
  history = wide_split(["Short", "n".repeat(longest + extra)])
  reply = send(with_field(question("wide", "2001-01-01", 2), "\"id\":{Int.min_value()}"), history)
  expect reply.size <= max_datagram_size
  expect if extra == 0 { page_in(reply).page == 2 } else { error_of(reply) == :too_large }
}

// Also checks that `false` and `null` are the same as leaving the field out.
fn closed_summary(name: Str, target: Str, history: History = sample()) -> List<Text> {
  request = question(name, target)
  for value in ["false", "null"] {
    expect send(with_closed(request, value), history) == send(request, history)
  }

  summary_of(send(with_closed(request), history))
}

const around_a_closing = "F100 2008-01-01 101, F100 2015-01-01 7"

test "a closed facility is counted in its district on request, from the day that it closes" {
  _ = send(piece("a", around_a_closing))
  target = each("2023-01-01", "2022-01-01")
  expect closed_summary("a", target) == [
    "resolved 108",
    "matches F100=7, F200=61",
    "unmatched F201=40 closed 2022-01-01 in D24",
    "districts D22=7, D24=101",
  ]
  expect send(with_closed(question("a", target))).contains(`"F100","name":"Ndora Health Post"`)
  expect summary("a", target)[2..]
    == ["unmatched F201=40 closed 2022-01-01", "districts D22=7, D24=61"]

  expect closed_summary("a", "2021-12-31")
    == ["resolved 108", "matches F100=7, F200=61, F201=40", "districts D22=7, D24=101"]
  expect summary("a", "2021-12-31") == closed_summary("a", "2021-12-31")
}

test "a district with only closed facilities is listed, even if its sum is 0" {
  count = each(12, 0)
  _ = send(piece("b", "F201 2015-01-01 {count}"))
  expect send(with_closed(question("b", "2023-01-01")))
    == "\{\"status\":\"resolved\",\"page\":1,\"pages\":1,\"level\":\"facility\",\"total\":{count},"
      + `"matches":[],"unmatched":[{"code":"F201","name":"Tumba Health Post","district":"D24",`
      + `"district_name":"Huye","reason":"closed","date":"2022-01-01",`
      + "\"count\":{count},\"counted_in\":\"D24\"}],\"unresolved\":[],\"rejected\":[],"
      + "\"districts\":[\{\"code\":\"D24\",\"name\":\"Huye\",\"count\":{count}}]}"
  expect send(question("b", "2023-01-01")).ends_with(`"districts":[]}`)
}

test "a closed facility is counted in the district that it was last in" {
  history = sample("2020-01-01,facility,transfer,F201,F201,Tumba Health Post,D22,,")
  _ = send(piece("a", around_a_closing), history)
  expect closed_summary("a", "2023-01-01", history)[2..]
    == ["unmatched F201=40 closed 2022-01-01 in D22", "districts D22=47, D24=61"]
}

test "a facility that isn't open yet is in no district" {
  _ = send(piece("d", "F100 2020-01-01 9, F200 2020-01-01 30"))
  expect closed_summary("d", "2011-01-01") == [
    "resolved 39",
    "matches F200=30",
    "unmatched F100=9 not_yet_open 2014-01-01",
    "districts D24=30",
  ]
  expect summary("d", "2011-01-01") == closed_summary("d", "2011-01-01")
}

test "a closed facility's row from after its closing is rejected, and is in no district" {
  _ = send(piece("e", "F102 2008-01-01 80, F201 2015-01-01 12, F201 2022-06-01 3"))
  expect closed_summary("e", "2023-01-01") == [
    "unresolved 95",
    "matches F102>=0, F203>=0",
    "unmatched F201=12 closed 2022-01-01 in D24",
    "unresolved F102=80 no_shares 2018-01-01 in D22",
    "rejected 1.3 F201=3 not_in_use",
    "districts D22=80, D24=12",
  ]
}

test "include_closed changes nothing in a report of districts, even for one that's closed" {
  _ = send(piece("f", "D12 2002-01-01 4", level: :district))
  expect closed_summary("f", "2023-01-01") == ["resolved 4", "matches D22=3, D24=1"]

  request = question("f", "2023-01-01")
  expect not send(with_closed(request)).contains(`"districts"`)

  history = sample("2002-01-01,district,open,,D9,Gone,,,\n2003-01-01,district,close,D9,,,,,")
  _ = send(piece("g", "D9 2002-01-01 4", level: :district), history)
  expect closed_summary("g", "2023-01-01", history)
    == ["resolved 4", "unmatched D9=4 closed 2003-01-01"]
}

test "a closed facility's district is listed under its code on the target date" {
  history = sample("""
    2022-06-01,district,rename,D24,D22,Huye,,,
    2022-06-01,district,rename,D22,D24,Gisagara,,,
    """)
  _ = send(piece("a", around_a_closing), history)
  expect closed_summary("a", "2023-01-01", history)[2..]
    == ["unmatched F201=40 closed 2022-01-01 in D22", "districts D22=101, D24=7"]
}

test "a closed facility is in no sum if the history doesn't say what became of its district" {
  history = sample("""
    2022-06-01,district,split,D24,D24,Ngoma,,60,
    2022-06-01,district,split,D24,D25,Huye,,40,
    2022-06-01,facility,transfer,F200,F200,Rango Health Centre,D24,,
    2022-06-01,facility,transfer,F202,F202,Simbi Medical Centre,D25,,
    """)
  _ = send(piece("a", around_a_closing), history)
  expect closed_summary("a", "2023-01-01", history)[2..]
    == ["unmatched F201=40 closed 2022-01-01", "districts D22=7, D24>=61"]
}

const split_and_merged = """
  2024-01-01,district,split,D24,D30,Huye North,,50,
  2024-01-01,district,split,D24,D31,Huye South,,50,
  2024-01-01,facility,transfer,F200,F200,Rango Health Centre,D30,,
  2024-01-01,facility,transfer,F202,F202,Simbi Medical Centre,D31,,
  2025-01-01,district,merge,D30,D24,Huye,,,
  2025-01-01,district,merge,D31,D24,Huye,,,
  """

test "a closed facility is counted where the parts of its district have merged again" {
  history = sample(split_and_merged)
  _ = send(piece("a", "F100 2008-01-01 101"), history)
  expect closed_summary("a", "2026-01-01", history) == [
    "resolved 101",
    "matches F200=61",
    "unmatched F201=40 closed 2022-01-01 in D24",
    "districts D24=101",
  ]
  expect summary("a", "2026-01-01", history)[2..]
    == ["unmatched F201=40 closed 2022-01-01", "districts D24=61"]
}

test "each listed district that a closed facility could lie in gets at_least, and no more are listed" {
  history = sample(split_and_merged)
  _ = send(piece("b", "F100 2008-01-01 101, F202 2015-01-01 6, F100 2015-01-01 7"), history)
  expect closed_summary("b", "2024-06-01", history) == [
    "resolved 114",
    "matches F100=7, F200=61, F202=6",
    "unmatched F201=40 closed 2022-01-01",
    "districts D22=7, D30>=61, D31>=6",
  ]
  expect summary("b", "2024-06-01", history)[3] == "districts D22=7, D30=61, D31=6"

  _ = send(piece("a", "F100 2008-01-01 101"), history)
  expect closed_summary("a", "2024-06-01", history)[3] == "districts D30>=61"

  _ = send(piece("c", "F200 2015-01-01 5, F201 2015-01-01 0"), history)
  expect closed_summary("c", "2024-06-01", history)[3] == "districts D30>=5"
}

test "what's held at a split is counted in the district that has all its parts, open or closed" {
  history = sample("2019-06-01,facility,close,F203,,,,,")
  _ = send(piece("d", around_a_split), history)
  expect closed_summary("d", "2020-01-01", history) == [
    "unresolved 91",
    "matches F102>=0, F202=6",
    "unmatched F203>=5 closed 2019-06-01 in D22",
    "unresolved F102=80 no_shares 2018-01-01 in D22",
    "districts D22=85, D24=6",
  ]
}

test "a district gets at_least if one of its closed facilities may be due more" {
  history = sample("""
    2019-03-01,facility,transfer,F203,F203,Munazi Health Post,D24,,
    2019-06-01,facility,close,F203,,,,,
    """)
  _ = send(piece("d", around_a_split), history)
  expect summary("d", "2020-01-01", history)[4] == "districts D22>=0, D24=6"
  expect closed_summary("d", "2020-01-01", history)[2..] == [
    "unmatched F203>=5 closed 2019-06-01 in D24",
    "unresolved F102=80 no_shares 2018-01-01",
    "districts D22>=0, D24>=11",
  ]
}

test "a long answer with closed facilities is never given for one without, or the other way" {
  name = "n".repeat(30_000)
  rows = List.filled_by(
    3,
    i => "2000-01-01,facility,open,,F{i},{name},D\n2001-01-01,facility,close,F{i}",
  )
  history = history_of("2000-01-01,district,open,,D,Huye\n{rows.join("\n")}")
  _ = send(piece("a", "F0 2000-01-01 1, F1 2000-01-01 2, F2 2000-01-01 4"), history)
  request = question("a", "2002-01-01", 2)
  for is_included in [false, true, true, false] {
    lists = page_in(send(with_closed(request, "{is_included}"), history)).lists.value
    expect (parts_in_words(lists.unmatched), parts_in_words(lists.districts else []))
      == if is_included {
        ("F2=4 closed 2001-01-01 in D", "D=7")
      } else {
        ("F2=4 closed 2001-01-01", "")
      }
  }
}
