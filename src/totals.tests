import ./fixtures { day, history_of, portions_in_words, report_rows }

fn facility_totals(history: History, rows: Str, target: Str) -> Totals {
  totals_of(history, :facility, [report_rows(rows)], day(target))
}

const reuse = """
  2000-01-01,district,open,,D,Huye
  2000-01-01,facility,open,,F2,Rango,D
  2000-01-01,facility,open,,F10,Save,D
  2002-01-01,facility,close,F2
  2003-01-01,facility,open,,F2,Sovu,D
  2004-01-01,facility,close,F2
  2005-01-01,facility,close,F10
  2030-01-01,facility,open,,F2,Mbazi,D
  """

test "a reused code's holders have an entry each, sorted by code as text and then by date" {
  history = history_of(reuse)
  rows = "F2 2030-01-01 1, F2 2003-01-01 2, F2 2000-01-01 4, F10 2000-01-01 8, F2 2001-01-01 16"
  expect portions_in_words(history, facility_totals(history, rows, "2006-01-01").unmatched)
    == ["F10=8", "F2=20", "F2=2", "F2=1"]
}

test "a rejected row is listed with its place in the report, and doesn't stop the others" {
  history = history_of(reuse)
  pieces = [report_rows("F2 2000-01-01 1, F9 2000-01-01 2"), [], report_rows("D 2000-01-01 4")]
  totals = totals_of(history, :facility, pieces, day("2001-01-01"))
  expect totals.total == 7 and portions_in_words(history, totals.matches) == ["F2=1"]
  expect totals.rejected == [
    Rejection { piece: 1, row: 2, code: "F9", count: 2, error: :unknown_code },
    Rejection { piece: 3, row: 1, code: "D", count: 4, error: :not_in_use },
  ]
}

test "a rejected row's count can make the total too large" {
  rows = "F2 2000-01-01 {Int.max_value()}, F9 2000-01-01 1"
  expect facility_totals(history_of(reuse), rows, "2001-01-01") fails Overflow {}
}
