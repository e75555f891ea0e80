import ./fixtures { day, history_of }

const base = """
  2001-01-01,district,open,,D1,Huye
  2001-01-01,district,open,,D3,Gisagara
  2001-01-01,facility,open,,F1,Rango,D1
  2005-01-01,facility,close,F1
  """

// Where each facility that's ever closed is counted on `target`, as in "F1 in D1 Huye", and then
// the districts of that date that any other could lie in, as in "maybe D2".
fn placed(rows: Str, target: Str = "2020-01-01") -> Text {
  history = history_of("{base}\n{rows}")
  var unmatched = List<Portion>()
  for id, holder in history.holders {
    if holder.level is :facility and holder.end is some(end) and end.links.is_empty() {
      unmatched.push(Portion { holder: id, count: 1, is_partial: false })
    }
  }

  closed_homes = closed_homes_of(history, day(target), unmatched)
  words = closed_homes.counted_in.map((facility, id) => {
    district = history.holders[id]
    "{history.holders[facility].code} in {district.code} {district.name}"
  })

  doubts = closed_homes.doubted
    .filter(id => history.holders[id].is_in_use(day(target)))
    .map(id => "maybe {history.holders[id].code}")
  (words + doubts.sorted()).join(", ")
}

test "a facility is placed from the day that it closes, in the district that it was last in" {
  moved = "2003-01-01,facility,transfer,F1,F1,Rango,D3"
  expect placed(moved, "2004-12-31") == ""
  expect placed(moved, "2005-01-01") == "F1 in D3 Gisagara"
}

test "a facility that isn't open yet isn't placed" {
  later = "2010-01-01,facility,open,,F2,Save,D1\n2011-01-01,facility,close,F2"
  expect placed(later, "2009-01-01") == "F1 in D1 Huye"
}

test "it follows its district's renaming or merger from that day on, and not the old code" {
  date = each("2005-01-01", "2006-01-01")
  swap = "{date},district,rename,D1,D3,Butare\n{date},district,rename,D3,D1,Gisagara"
  expect placed(swap, date) == "F1 in D3 Butare"

  merger = "2007-01-01,district,merge,D1,D9,South\n2007-01-01,district,merge,D3,D9,South"
  expect placed(merger, "2006-12-31") == "F1 in D1 Huye"
  expect placed(merger, "2007-01-01") == "F1 in D9 South"
}

test "after a split, it's only in a part that keeps the code and the name, whatever the shares" {
  (first, second) = each(("99", "1"), ("", ""), ("1", "0"))
  (part, expected) = each(
    ("D1,Huye", "F1 in D1 Huye"),
    ("D1,Maraba", "maybe D0, maybe D1"),
    ("D2,Huye", "maybe D0, maybe D2"),
  )
  expect placed("""
    2006-01-01,district,split,D1,D0,Save,,{first}
    2006-01-01,district,split,D1,{part},,{second}
    """)
    == expected
}

// D1 is split into A and B, and then `rows` follow.
fn placed_after_split(rows: Str) -> Text {
  (first, second) = each(("1", "1"), ("", ""), ("1", "0"))
  placed("""
    2006-01-01,district,split,D1,A,North,,{first}
    2006-01-01,district,split,D1,B,South,,{second}
    {rows}
    """)
}

test "it's placed if all the parts of its district meet again, by routes of any length" {
  expect placed_after_split("""
    2007-01-01,district,split,A,A1,East
    2007-01-01,district,split,A,A2,West
    2008-01-01,district,merge,A1,D3,Gisagara
    2008-01-01,district,merge,D3,D3,Gisagara
    2009-01-01,district,merge,A2,C,Huye
    2009-01-01,district,merge,B,C,Huye
    2009-01-01,district,merge,D3,C,Huye
    """)
    == "F1 in C Huye"
}

test "a part that's split again is only followed to a part that keeps its code and name" {
  (name, expected) = each(("North", "F1 in C Huye"), ("East", "maybe A2, maybe C"))
  expect placed_after_split("""
    2007-01-01,district,split,A,A,{name}
    2007-01-01,district,split,A,A2,West
    2008-01-01,district,merge,A,C,Huye
    2008-01-01,district,merge,B,C,Huye
    """)
    == expected
}

test "it isn't placed if a part is closed, and can't lie in a district that reuses that code" {
  expect placed_after_split("2007-01-01,district,close,B\n2008-01-01,district,open,,B,South")
    == "maybe A"
}

test "it's nowhere once its district is closed, even if another gets the same code and name" {
  expect placed("2006-01-01,district,close,D1\n2007-01-01,district,open,,D1,Huye") == ""
}

test "facilities that closed along one run of changes all end up where it does" {
  run = """
    2006-01-01,district,rename,D1,D2,Butare
    2006-01-01,facility,open,,F2,Save,D2
    2007-01-01,facility,close,F2
    2008-01-01,district,rename,D2,D4,Ngoma
    2008-01-01,facility,open,,F3,Sovu,D4
    2009-01-01,facility,close,F3
    2010-01-01,district,close,D4
    """
  expect placed(run, "2009-01-01") == "F1 in D4 Ngoma, F2 in D4 Ngoma, F3 in D4 Ngoma"
  expect placed(run, "2010-01-01") == ""
}
