import csv
import ./fixtures { day, header, history_of }

const base = """
  2000-01-01,district,open,,D1,Butare,
  2000-01-01,facility,open,,F1,Rango,D1
  """

// Returns what's wrong with a history that has these rows after `base`. They begin on line 4.
fn problem_with(extra_rows: Str) -> (Int, Problem)? {
  _ = history_of("{base}\n{extra_rows}") catch InvalidRow(e) { return (e.line, e.problem) }
  none
}

fn names_on(history: History, code: Str, date: Str) -> List<Text> {
  history.holders_on(code, day(date)).map(id => history.holders[id].name)
}

test "a code is in use from the day that it opens" {
  history = history_of(base)
  expect names_on(history, "F1", "1999-12-31") == []
  expect names_on(history, "F1", "2000-01-01") == ["Rango"]
}

test "rows can be in any order, with spaces around their cells" {
  history = history_of("""
    2000-01-01, facility, open, , F1, Rango, D1
    2000-01-01, district, open, , D1, Butare,
    """)
  expect names_on(history, "F1", "2000-01-01") == ["Rango"]
}

test "a row has to have the cells that its change needs, and no others" {
  expect problem_with("2001-01-01,facility,build,,F2,Save,D1") == (4, :unknown_change)
  expect problem_with("2001-01-01,facility,open,, ,Save,D1") == (4, :missing_to)
  expect problem_with("2001-01-01,facility,district_change,F1,F1,Rango,D1") == (4, :unknown_change)
  expect problem_with("2001-01-01,facility,open,,F2,,D1") == (4, :missing_name)
  expect problem_with("2001-01-01,facility,open,,F2,Save,") == (4, :missing_district)
  expect problem_with("2001-01-01,district,open,,D2,Huye,D1") == (4, :stray_district)
  expect problem_with("2001-01-01,facility,rename,,F2,Save,D1") == (4, :missing_from)
  expect problem_with("2001-01-01,facility,open,F1,F2,Save,D1") == (4, :stray_from)
  expect problem_with("2001-01-01,facility,close,F1,F2,,") == (4, :stray_target)
  expect problem_with("2001-01-01,district,transfer,D1,D2,Huye,") == (4, :district_transfer)
}

test "a code has one holder at a time" {
  expect problem_with("2001-01-01,facility,open,,F1,Save,D1") == (4, :code_taken)
  expect problem_with("2000-01-01,facility,open,,F1,Save,D1") == (3, :repeated_to)
}

test "a facility's district has to exist" {
  expect problem_with("1999-01-01,facility,open,,F2,Save,D1") == (4, :unknown_district)
}

test "a code can only change while it's in use, and once a day" {
  expect problem_with("2001-01-01,facility,close,F2,,,") == (4, :not_in_use)
  expect problem_with("2000-01-01,facility,close,F1,,,") == (4, :not_in_use)
  expect problem_with("""
    2001-01-01,facility,close,F1,,,
    2001-01-01,facility,rename,F1,F2,Save,D1
    """)
    == (4, :repeated_from)
}

test "a code is free from the day that its holder closes" {
  history = history_of("""
    {base}
    2005-01-01,facility,close,F1,,,
    2007-01-01,facility,open,,F1,Save,D1
    """)
  expect names_on(history, "F1", "2004-12-31") == ["Rango"]
  expect names_on(history, "F1", "2005-01-01") == []
  expect names_on(history, "F1", "2007-01-01") == ["Save"]
}

test "two facilities can swap codes on one day" {
  history = history_of("""
    {base}
    2000-01-01,facility,open,,F2,Save,D1
    2005-01-01,facility,rename,F1,F2,Rango,D1
    2005-01-01,facility,rename,F2,F1,Save,D1
    """)
  expect names_on(history, "F1", "2004-12-31") == ["Rango"]
  expect names_on(history, "F1", "2005-01-01") == ["Save"]
}

test "a split has several parts, each named once" {
  expect problem_with("2001-01-01,facility,split,F1,F2,Save,D1") == (4, :lone_split)
  expect problem_with("""
    2001-01-01,facility,split,F1,F2,Save,D1
    2001-01-01,facility,split,F1,F2,Save,D1
    """)
    == (5, :repeated_link)
}

test "a merger has several members, which agree on what they become" {
  expect problem_with("2001-01-01,facility,merge,F1,F2,Save,D1") == (4, :lone_merge)
  expect problem_with("""
    2000-01-01,facility,open,,F2,Save,D1
    2001-01-01,facility,merge,F1,F3,Rango,D1
    2001-01-01,facility,merge,F2,F3,Save,D1
    """)
    == (6, :different_targets)
  expect problem_with("""
    2000-01-01,district,open,,D2,Huye
    2000-01-01,facility,open,,F2,Save,D2
    2001-01-01,facility,merge,F1,F3,Sovu,D1
    2001-01-01,facility,merge,F2,F3,Sovu,D2
    """)
    == (7, :different_targets)
}

test "a facility that absorbs another has to be listed as a member" {
  absorbed = """
    2000-01-01,facility,open,,F2,Save,D1
    2001-01-01,facility,merge,F1,F2,Save,D1
    """
  expect problem_with(absorbed) == (5, :code_taken)
  expect problem_with("{absorbed}\n2001-01-01,facility,merge,F2,F2,Save,D1") is none
}

fn split_with(first: Str, second: Str) -> (Int, Problem)? {
  problem_with("""
    2001-01-01,facility,split,F1,F2,Save,D1,{first}
    2001-01-01,facility,split,F1,F3,Sovu,D1,{second}
    """)
}

test "a split has all of its shares or none" {
  expect split_with("60", "40") is none
  expect split_with("1", "0") is none
  expect split_with("", "") is none
  expect split_with("60", "") == (5, :missing_share)
  expect split_with("0", "0") == (4, :zero_shares)
  expect split_with(each("-1", "0.5", "half"), "40") fails csv.RecordError { line: 4, .. }
}

test "a share in the wrong column is refused" {
  expect split_with(",60", ",40") == (4, :stray_share)
  expect problem_with("""
    2000-01-01,facility,open,,F2,Save,D1
    2001-01-01,facility,merge,F1,F3,Sovu,D1,60
    2001-01-01,facility,merge,F2,F3,Sovu,D1,40
    """)
    == (5, :stray_share)
}

test "a row that divides nothing has no share of either kind" {
  row = each("open,,F2,Save,D1", "close,F1,,,", "rename,F1,F2,Save,D1", "transfer,F1,F2,Save,D1")
  expect problem_with("2001-01-01,facility,{row}") is none
  expect problem_with("2001-01-01,facility,{row},{each("5,", "0,", ",5", ",0")}")
    == (4, :stray_share)
}

fn districts_on(history: History, code: Str, date: Str) -> List<Text> {
  history.holders_on(code, day(date))
    .filter_map(id => history.holders[try history.holders[id].district].name)
}

test "a facility follows its district, and not the district's code" {
  history = history_of("""
    {base}
    2006-01-01,district,rename,D1,D2,Huye
    2006-01-01,district,open,,D1,Gasabo
    """)
  expect districts_on(history, "F1", "2005-12-31") == ["Butare"]
  expect districts_on(history, "F1", "2006-01-01") == ["Huye"]
}

test "a facility stays with the part of a split district that keeps the code and the name" {
  history = history_of("""
    {base}
    2000-01-01,facility,open,,F2,Save,D1
    2006-01-01,district,split,D1,D0,Gisagara
    2006-01-01,district,split,D1,D1,Butare
    2006-01-01,facility,transfer,F2,F2,Save,D0
    """)
  expect districts_on(history, "F1", "2006-01-01") == ["Butare"]
  expect districts_on(history, "F2", "2006-01-01") == ["Gisagara"]
}

test "no facility is left without a district" {
  expect problem_with("2006-01-01,district,close,D1") == (4, :stranded_facility("F1"))

  split = """
    2006-01-01,district,split,D1,D2,Huye
    2006-01-01,district,split,D1,D3,Gisagara
    """
  expect problem_with(split) == (4, :stranded_facility("F1"))
  expect problem_with("{split}\n2006-01-01,facility,transfer,F1,F1,Rango,D3") is none
  expect problem_with("{split}\n2006-01-01,facility,close,F1") is none
}

test "a facility isn't put in a part of its district by a guess, however the codes sort" {
  (first, second) = each(("C1", "C2"), ("C1", "D2"), ("D10", "D2"))
  expect problem_with("""
    2006-01-01,district,split,D1,{first},Huye
    2006-01-01,district,split,D1,{second},Gisagara
    """)
    == (4, :stranded_facility("F1"))
}

test "the refusal of a stranded facility names it" {
  _ = history_of("{base}\n2006-01-01,district,close,D1") catch InvalidRow(e) {
    expect "{e}"
      == "line 4: each facility of this district needs a row of this date, but F1 has none"
    return
  }

  panic("the history is refused")
}

test "a rename can't move a facility to its district code's new holder" {
  reform = """
    2006-01-01,district,rename,D1,D2,Huye
    2006-01-01,district,open,,D1,Gasabo
    """
  expect problem_with("{reform}\n2006-01-01,facility,rename,F1,F2,Rango,D2") is none
  expect problem_with("{reform}\n2006-01-01,facility,transfer,F1,F2,Rango,D1") is none
  expect problem_with("{reform}\n{each(2006, 2007)}-01-01,facility,rename,F1,F2,Rango,D1")
    == (6, :moved_by_rename)
}

test "blank rows are skipped, but a file with nothing else is refused" {
  expect problem_with(",,,,,,,,") is none
  expect from_csv(each("", header, "{header}\n,,,,,,,,\n")) fails InvalidRow {
    problem: :no_rows,
    ..,
  }
}
