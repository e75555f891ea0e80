import ./fixtures { day, history_of }

const base = """
  2000-01-01,district,open,D1,Butare,
  2000-01-01,facility,open,F1,Rango,D1
  """

// Returns what's wrong with a history that has these rows after `base`. They begin on line 4.
fn problem_with(extra_rows: Str) -> (Int, Problem)? {
  _ = history_of("{base}\n{extra_rows}") catch InvalidRow(e) { return (e.line, e.problem) }
  none
}

fn names_on(history: History, code: Str, date: Str) -> List<Text> {
  history.holders_on(code, day(date)).map(id => history.holders[id].name)
}

test "a code is in use from the day that it opens" {
  history = history_of(base)
  expect names_on(history, "F1", "1999-12-31") == []
  expect names_on(history, "F1", "2000-01-01") == ["Rango"]
}

test "rows can be in any order, with spaces around their cells" {
  history = history_of("""
    2000-01-01, facility, open, F1, Rango, D1
    2000-01-01, district, open, D1, Butare,
    """)
  expect names_on(history, "F1", "2000-01-01") == ["Rango"]
}

test "a row has to have the cells that its change needs, and no others" {
  expect problem_with("2001-01-01,facility,build,F2,Save,D1") == (4, :unknown_change)
  expect problem_with("2001-01-01,facility,open, ,Save,D1") == (4, :missing_to)
  expect problem_with("2001-01-01,facility,open,F2,,D1") == (4, :missing_name)
  expect problem_with("2001-01-01,facility,open,F2,Save,") == (4, :missing_district)
  expect problem_with("2001-01-01,district,open,D2,Huye,D1") == (4, :stray_district)
}

test "a code has one holder at a time" {
  expect problem_with("2001-01-01,facility,open,F1,Save,D1") == (4, :code_taken)
}

test "a facility's district has to exist" {
  expect problem_with("1999-01-01,facility,open,F2,Save,D1") == (4, :unknown_district)
}
