// The sums by district in a report of facilities.
import ./client { piece, question, send, summary, summary_of, with_closed }
import ./fixtures { history_of, sample }
import ./reports { Reports, Store }

with Reports = Store()

const around_a_split = "F102 2008-01-01 80, F203 2019-01-01 5, F101 2008-01-01 6"
const around_a_closing = "F100 2008-01-01 101, F100 2015-01-01 7"

const split_and_merged = """
  2024-01-01,district,split,D24,D30,Huye North,,50,
  2024-01-01,district,split,D24,D31,Huye South,,50,
  2024-01-01,facility,transfer,F200,F200,Rango Health Centre,D30,,
  2024-01-01,facility,transfer,F202,F202,Simbi Medical Centre,D31,,
  2025-01-01,district,merge,D30,D24,Huye,,,
  2025-01-01,district,merge,D31,D24,Huye,,,
  """

// Also checks that `false` and `null` are the same as leaving the field out.
fn closed_summary(name: Str, target: Str, history: History = sample()) -> List<Text> {
  request = question(name, target)
  for value in ["false", "null"] {
    expect send(with_closed(request, value), history) == send(request, history)
  }

  summary_of(send(with_closed(request), history))
}

test "rounding small counts can lean one way throughout a district's sum" {
  facilities = List.filled_by(20, i => """
    2001-01-01,facility,open,,F{i + 1},Whole,D1
    2010-01-01,facility,split,F{i + 1},A{i + 1},Larger,D1,60
    2010-01-01,facility,split,F{i + 1},B{i + 1},Smaller,D2,40
    """)
  history = history_of("""
    2001-01-01,district,open,,D1,Huye
    2001-01-01,district,open,,D2,Gisagara
    {facilities.join("\n")}
    """)
  (count, sums) = each((1, "D1=20, D2=0"), (5, "D1=60, D2=40"))
  rows = List.filled_by(20, i => "F{i + 1} 2005-01-01 {count}")
  _ = send(piece("a", rows.join(",")), history)
  expect summary("a", "2020-01-01", history)[2] == "districts {sums}"
}

// Amounts that are held up at an unresolved split.

test "what's held at an unresolved split is counted in the district that has all its parts" {
  _ = send(piece("d", around_a_split))
  expect summary("d", "2020-01-01") == [
    "unresolved 91",
    "matches F102>=0, F202=6, F203>=5",
    "unresolved F102=80 no_shares 2018-01-01 in D22",
    "districts D22=85, D24=6",
  ]
}

test "it's in no district if a part moves to another, and both districts get at_least" {
  history = sample("2019-06-01,facility,transfer,F203,F203,Munazi Health Post,D24,,")
  _ = send(piece("d", around_a_split), history)
  expect summary("d", "2020-01-01", history) == [
    "unresolved 91",
    "matches F102>=0, F202=6, F203>=5",
    "unresolved F102=80 no_shares 2018-01-01",
    "districts D22>=0, D24>=11",
  ]
}

test "it's in no district if a part is closed" {
  history = sample("2019-06-01,facility,close,F203,,,,,")
  _ = send(piece("d", around_a_split), history)
  expect summary("d", "2020-01-01", history) == [
    "unresolved 91",
    "matches F102>=0, F202=6",
    "unmatched F203>=5 closed 2019-06-01",
    "unresolved F102=80 no_shares 2018-01-01",
    "districts D22>=0, D24=6",
  ]
}

test "a second unresolved split is counted in its district, even if the first isn't" {
  history = sample("""
    2019-06-01,facility,split,F203,F204,Mbazi,D24,,
    2019-06-01,facility,split,F203,F205,Sovu,D24,,
    """)
  _ = send(piece("d", around_a_split), history)
  expect summary("d", "2020-01-01", history)[2..] == [
    "unresolved F102=80 no_shares 2018-01-01, F203>=5 no_shares 2019-06-01 in D24",
    "districts D22>=0, D24>=11",
  ]
}

// Closed facilities.

test "a closed facility is counted in its district on request, from the day that it closes" {
  _ = send(piece("a", around_a_closing))
  target = each("2023-01-01", "2022-01-01")
  expect closed_summary("a", target) == [
    "resolved 108",
    "matches F100=7, F200=61",
    "unmatched F201=40 closed 2022-01-01 in D24",
    "districts D22=7, D24=101",
  ]
  expect send(with_closed(question("a", target))).contains(`"F100","name":"Ndora Health Post"`)
  expect summary("a", target)[2..]
    == ["unmatched F201=40 closed 2022-01-01", "districts D22=7, D24=61"]

  expect closed_summary("a", "2021-12-31")
    == ["resolved 108", "matches F100=7, F200=61, F201=40", "districts D22=7, D24=101"]
  expect summary("a", "2021-12-31") == closed_summary("a", "2021-12-31")
}

test "a district with only closed facilities is listed, even if its sum is 0" {
  count = each(12, 0)
  _ = send(piece("b", "F201 2015-01-01 {count}"))
  expect send(with_closed(question("b", "2023-01-01")))
    == "\{\"status\":\"resolved\",\"page\":1,\"pages\":1,\"level\":\"facility\",\"total\":{count},"
      + `"matches":[],"unmatched":[{"code":"F201","name":"Tumba Health Post","district":"D24",`
      + `"district_name":"Huye","reason":"closed","date":"2022-01-01",`
      + "\"count\":{count},\"counted_in\":\"D24\"}],\"unresolved\":[],\"rejected\":[],"
      + "\"districts\":[\{\"code\":\"D24\",\"name\":\"Huye\",\"count\":{count}}]}"
  expect send(question("b", "2023-01-01")).ends_with(`"districts":[]}`)
}

test "a closed facility is counted in the district that it was last in" {
  history = sample("2020-01-01,facility,transfer,F201,F201,Tumba Health Post,D22,,")
  _ = send(piece("a", around_a_closing), history)
  expect closed_summary("a", "2023-01-01", history)[2..]
    == ["unmatched F201=40 closed 2022-01-01 in D22", "districts D22=47, D24=61"]
}

test "a facility that isn't open yet is in no district" {
  _ = send(piece("d", "F100 2020-01-01 9, F200 2020-01-01 30"))
  expect closed_summary("d", "2011-01-01") == [
    "resolved 39",
    "matches F200=30",
    "unmatched F100=9 not_yet_open 2014-01-01",
    "districts D24=30",
  ]
  expect summary("d", "2011-01-01") == closed_summary("d", "2011-01-01")
}

test "a closed facility's row from after its closing is rejected, and is in no district" {
  _ = send(piece("e", "F102 2008-01-01 80, F201 2015-01-01 12, F201 2022-06-01 3"))
  expect closed_summary("e", "2023-01-01") == [
    "unresolved 95",
    "matches F102>=0, F203>=0",
    "unmatched F201=12 closed 2022-01-01 in D24",
    "unresolved F102=80 no_shares 2018-01-01 in D22",
    "rejected 1.3 F201=3 not_in_use",
    "districts D22=80, D24=12",
  ]
}

test "include_closed changes nothing in a report of districts, even for one that's closed" {
  _ = send(piece("f", "D12 2002-01-01 4", level: :district))
  expect closed_summary("f", "2023-01-01") == ["resolved 4", "matches D22=3, D24=1"]

  request = question("f", "2023-01-01")
  expect not send(with_closed(request)).contains(`"districts"`)

  history = sample("2002-01-01,district,open,,D9,Gone,,,\n2003-01-01,district,close,D9,,,,,")
  _ = send(piece("g", "D9 2002-01-01 4", level: :district), history)
  expect closed_summary("g", "2023-01-01", history)
    == ["resolved 4", "unmatched D9=4 closed 2003-01-01"]
}

test "a closed facility's district is listed under its code on the target date" {
  history = sample("""
    2022-06-01,district,rename,D24,D22,Huye,,,
    2022-06-01,district,rename,D22,D24,Gisagara,,,
    """)
  _ = send(piece("a", around_a_closing), history)
  expect closed_summary("a", "2023-01-01", history)[2..]
    == ["unmatched F201=40 closed 2022-01-01 in D22", "districts D22=101, D24=7"]
}

test "a closed facility is in no sum if the history doesn't say what became of its district" {
  history = sample("""
    2022-06-01,district,split,D24,D24,Ngoma,,60,
    2022-06-01,district,split,D24,D25,Huye,,40,
    2022-06-01,facility,transfer,F200,F200,Rango Health Centre,D24,,
    2022-06-01,facility,transfer,F202,F202,Simbi Medical Centre,D25,,
    """)
  _ = send(piece("a", around_a_closing), history)
  expect closed_summary("a", "2023-01-01", history)[2..]
    == ["unmatched F201=40 closed 2022-01-01", "districts D22=7, D24>=61"]
}

test "a closed facility is counted where the parts of its district have merged again" {
  history = sample(split_and_merged)
  _ = send(piece("a", "F100 2008-01-01 101"), history)
  expect closed_summary("a", "2026-01-01", history) == [
    "resolved 101",
    "matches F200=61",
    "unmatched F201=40 closed 2022-01-01 in D24",
    "districts D24=101",
  ]
  expect summary("a", "2026-01-01", history)[2..]
    == ["unmatched F201=40 closed 2022-01-01", "districts D24=61"]
}

test "each listed district that a closed facility could lie in gets at_least, and no more are listed" {
  history = sample(split_and_merged)
  _ = send(piece("b", "F100 2008-01-01 101, F202 2015-01-01 6, F100 2015-01-01 7"), history)
  expect closed_summary("b", "2024-06-01", history) == [
    "resolved 114",
    "matches F100=7, F200=61, F202=6",
    "unmatched F201=40 closed 2022-01-01",
    "districts D22=7, D30>=61, D31>=6",
  ]
  expect summary("b", "2024-06-01", history)[3] == "districts D22=7, D30=61, D31=6"

  _ = send(piece("a", "F100 2008-01-01 101"), history)
  expect closed_summary("a", "2024-06-01", history)[3] == "districts D30>=61"

  _ = send(piece("c", "F200 2015-01-01 5, F201 2015-01-01 0"), history)
  expect closed_summary("c", "2024-06-01", history)[3] == "districts D30>=5"
}

// Closed facilities beyond an unresolved split.

test "what's held at a split is counted in the district that has all its parts, open or closed" {
  history = sample("2019-06-01,facility,close,F203,,,,,")
  _ = send(piece("d", around_a_split), history)
  expect closed_summary("d", "2020-01-01", history) == [
    "unresolved 91",
    "matches F102>=0, F202=6",
    "unmatched F203>=5 closed 2019-06-01 in D22",
    "unresolved F102=80 no_shares 2018-01-01 in D22",
    "districts D22=85, D24=6",
  ]
}

test "a district gets at_least if one of its closed facilities may be due more" {
  history = sample("""
    2019-03-01,facility,transfer,F203,F203,Munazi Health Post,D24,,
    2019-06-01,facility,close,F203,,,,,
    """)
  _ = send(piece("d", around_a_split), history)
  expect summary("d", "2020-01-01", history)[4] == "districts D22>=0, D24=6"
  expect closed_summary("d", "2020-01-01", history)[2..] == [
    "unmatched F203>=5 closed 2019-06-01 in D24",
    "unresolved F102=80 no_shares 2018-01-01",
    "districts D22>=0, D24>=11",
  ]
}
