// Where facilities go when their districts are renumbered and redrawn.
import json
import ./client { code_request, send }
import ./code_protocol { CodeAnswer, CodeReply }
import ./fixtures { history_of, sample }
import ./history { History }
import ./reports { Reports, Store }
import ./rows { InvalidRow }

with Reports = Store()

// A reform's rows come after these, so they begin on line 6.
const base = """
  2001-01-01,district,open,,D1,Huye
  2001-01-01,district,open,,D3,Gisagara
  2001-01-01,facility,open,,F1,Rango,D1
  2001-01-01,facility,open,,F2,Save,D3
  """

fn answer_to(request: Str, history: History) -> CodeAnswer {
  :resolved(answer) = json.decode<CodeReply>(send(request, history)) else panic("it's resolved")
  answer
}

fn answer_after(reform: Str, code: Str) -> CodeAnswer {
  request = code_request(code, "2002-01-01", "2007-01-01", `,"count":100`)
  answer_to(request, history_of("{base}\n{reform}"))
}

// Sums up each match, as in "100 at F1 in D1, Huye".
fn matches_in(answer: CodeAnswer) -> List<Text> {
  answer.matches.map(found => {
    place = found.place.value
    count = found.amount.value.count else panic("a resolved answer has counts")
    district = place.district else return "{count} at {place.code}"
    "{count} at {place.code} in {district}, {place.district_name else ""}"
  })
}

fn matches_after(reform: Str, code: Str) -> List<Text> { matches_in(answer_after(reform, code)) }

// Returns the line and the facility of the refusal, if the reform leaves one without a district.
fn stranded_by(reform: Str) -> (Int, Text)? {
  _ = history_of("{base}\n{reform}") catch InvalidRow(e) {
    :stranded_facility(code) = e.problem else panic("it's refused for a stranded facility")
    return (e.line, code)
  }

  none
}

// Nearly all of Huye goes on as D2, and its old code is given to Gisagara.
const renumbering = """
  2006-01-01,district,split,D1,D2,Huye,,99
  2006-01-01,district,split,D1,D1,Gisagara,,1
  2006-01-01,district,merge,D3,D1,Gisagara
  """

test "a facility isn't handed to the neighbor that got its district's code" {
  expect stranded_by(renumbering) == (7, "F1")
}

test "a row says which part of a renumbered district a facility is in" {
  to_huye = "{renumbering}\n2006-01-01,facility,transfer,F1,F1,Rango,D2"
  expect matches_after(to_huye, "F1") == ["100 at F1 in D2, Huye"]
  expect matches_after(to_huye, "F2") == ["100 at F2 in D1, Gisagara"]
  expect answer_after(to_huye, "F2").changes.map(each => each.change) == [:district_change]
  expect matches_after(to_huye, "D1") == ["1 at D1", "99 at D2"]

  to_gisagara = "{renumbering}\n2006-01-01,facility,transfer,F1,F1,Rango,D1"
  expect matches_after(to_gisagara, "F1") == ["100 at F1 in D1, Gisagara"]
}

test "a rename row also says which part a facility is in" {
  renamed = "{renumbering}\n2006-01-01,facility,rename,F1,F9,Rango"
  expect matches_after("{renamed},D2", "F1") == ["100 at F9 in D2, Huye"]
  expect matches_after("{renamed},D1", "F1") == ["100 at F9 in D1, Gisagara"]
}

test "a part that keeps only the code gets no facility without a row, whatever the shares" {
  (first, second) = each(("60", "40"), ("", ""), ("1", "0"))
  expect stranded_by("""
    2006-01-01,district,split,D1,D1,{each("Huye Town", "huye")},,{first}
    2006-01-01,district,split,D1,D2,Maraba,,{second}
    """)
    == (6, "F1")
}

test "a part that keeps the code and the name keeps the facilities, however small its share" {
  reform = """
    2006-01-01,district,split,D1,D0,{each("Maraba", "Huye")},,99
    2006-01-01,district,split,D1,D1,Huye,,{each(0, 1)}
    """
  expect matches_after(reform, "F1") == ["100 at F1 in D1, Huye"]
}

test "facilities stay in their districts when a border is moved" {
  reform = """
    2006-01-01,district,split,D1,D1,Huye,,90
    2006-01-01,district,split,D1,D3,Gisagara,,10
    2006-01-01,district,split,D3,D1,Huye,,5
    2006-01-01,district,split,D3,D3,Gisagara,,95
    """
  expect matches_after(reform, "F1") == ["100 at F1 in D1, Huye"]
  expect matches_after(reform, "F2") == ["100 at F2 in D3, Gisagara"]
}

fn renamed_and_then_split(name: Str) -> Text {
  """
    2004-01-01,district,rename,D1,D1,Butare
    2006-01-01,district,split,D1,D1,{name},,60
    2006-01-01,district,split,D1,D2,Maraba,,40
    """
}

test "the name to keep is the one from the day before the split" {
  expect matches_after(renamed_and_then_split("Butare"), "F1") == ["100 at F1 in D1, Butare"]
  expect stranded_by(renamed_and_then_split("Huye")) == (7, "F1")
}

test "a facility follows its district's only successor, whatever its code and name" {
  reform = """
    2006-01-01,district,rename,D1,D3,Butare
    2006-01-01,district,rename,D3,D1,Gisagara
    """
  expect matches_after(reform, "F1") == ["100 at F1 in D3, Butare"]
  expect matches_after(reform, "F2") == ["100 at F2 in D1, Gisagara"]
}

test "a facility's split may name any district, even by a code that has just been swapped" {
  history = sample("""
    2024-01-01,district,rename,D24,D22,Huye,,,
    2024-01-01,district,rename,D22,D24,Gisagara,,,
    2024-01-01,facility,split,F200,F300,East,D24,1,
    2024-01-01,facility,split,F200,F301,West,D22,1,
    """)
  request = code_request("F200", "2015-01-01", "2025-01-01", `,"count":5`)
  expect matches_in(answer_to(request, history))
    == ["3 at F300 in D24, Gisagara", "2 at F301 in D22, Huye"]
}
