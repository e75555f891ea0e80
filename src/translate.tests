import ./fixtures { day, history_of, portions_in_words }

const district = "1990-01-01,district,open,,D,Butare"

fn portion_at(history: History, code: Str, date: Str, count: Count) -> Portion {
  [holder] = history.holders_on(code, day(date))[..] else panic("the code has one holder")
  Portion { holder, count, is_partial: false }
}

fn summary(rows: Str, code: Str, date: Str, target: Str, count: Count) -> Text {
  history = history_of("{district}\n{rows}")
  source = portion_at(history, code, date, count).holder
  translation_in_words(history, translate(history, source, day(target), count))
}

// Each source is a code, its date and a count.
fn summary_of_all(rows: Str, sources: [(Str, Str, Count)], target: Str) -> Text {
  history = history_of("{district}\n{rows}")
  portions = sources.map(((code, date, count)) => portion_at(history, code, date, count))
  translation_in_words(history, translate_all(history, portions, day(target), none))
}

// Sums up a translation, as in "B=6 C>=0 unmatched:A=4".
fn translation_in_words(history: History, found: Translation) -> Text {
  var words = List<Text>()
  for (label, portions) in [
    ("", found.matches),
    ("unmatched:", found.unmatched),
    ("unresolved:", found.unresolved),
  ] {
    for word in portions_in_words(history, portions) { words.push("{label}{word}") }
  }

  words.join(" ")
}

const split = """
  2000-01-01,facility,open,,A,Rango,D
  2005-01-01,facility,split,A,C,Sovu,D,1
  2005-01-01,facility,split,A,B,Save,D,1
  """

test "a change counts from its own day, in both directions" {
  expect summary(split, "A", "2000-01-01", "2004-12-31", 10) == "A=10"
  expect summary(split, "A", "2004-12-31", "2005-01-01", 10) == "B=5 C=5"
  expect summary(split, "A", "2004-12-31", "9999-12-31", 10) == "B=5 C=5"
  expect summary(split, "B", "2005-01-01", "2005-01-01", 10) == "B=10"
  expect summary(split, "B", "2005-01-01", "2004-12-31", 10) == "A=10"
  expect summary(split, "B", "2005-01-01", "1999-12-31", 10) == "unmatched:A=10"
}

test "a tie in rounding goes to the earlier code, whatever the rows' order" {
  expect summary(split, "A", "2000-01-01", "2010-01-01", 1) == "B=1 C=0"
}

test "the largest count and the largest shares don't overflow" {
  largest = Int.max_value()
  rows = split.replace("D,1", "D,{largest}")
  expect summary(rows, "A", "2000-01-01", "2010-01-01", largest)
    == "B={largest / 2 + 1} C={largest / 2}"
}

test "a reused code is never taken for its earlier or later holder" {
  rows = """
    2000-01-01,facility,open,,A,Rango,D
    2005-01-01,facility,rename,A,B,Rango,D
    2005-01-01,facility,open,,A,Save,D
    2008-01-01,facility,close,A
    2008-01-01,facility,open,,A,Sovu,D
    """
  expect summary(rows, "A", "2001-01-01", "2010-01-01", 7) == "B=7"
  expect summary(rows, "A", "2006-01-01", "2010-01-01", 7) == "unmatched:A=7"
  expect summary(rows, "A", "2010-01-01", "2001-01-01", 7) == "unmatched:A=7"
}

test "going back across a merger takes its back shares" {
  rows = """
    2000-01-01,facility,open,,A,Rango,D
    2000-01-01,facility,open,,B,Save,D
    2005-01-01,facility,merge,A,A,Rango,D,,75
    2005-01-01,facility,merge,B,A,Rango,D,,25
    """
  expect summary(rows, "B", "2001-01-01", "2010-01-01", 9) == "A=9"
  expect summary(rows, "A", "2010-01-01", "2001-01-01", 9) == "A=7 B=2"

  without_shares = rows.replace(",,75", "").replace(",,25", "")
  expect summary(without_shares, "B", "2001-01-01", "2010-01-01", 9) == "A=9"
  expect summary(without_shares, "A", "2010-01-01", "2001-01-01", 9) == "A>=0 B>=0 unresolved:A=9"
}

test "a split without shares holds up only the portion that reaches it" {
  rows = """
    {split}
    2006-01-01,facility,split,B,E,Matyazo,D
    2006-01-01,facility,split,B,F,Mbazi,D
    2007-01-01,facility,merge,C,G,Huye,D
    2007-01-01,facility,merge,F,G,Huye,D
    """
  expect summary(rows, "A", "2000-01-01", "2006-01-01", 11) == "C=5 E>=0 F>=0 unresolved:B=6"
  expect summary(rows, "A", "2000-01-01", "2007-01-01", 11) == "E>=0 G>=5 unresolved:B=6"
  expect summary(rows, "A", "2000-01-01", "2006-01-01", 0) == "C=0 E>=0 F>=0 unresolved:B=0"
}

test "portions that meet again are divided as one" {
  rows = """
    {split}
    2006-01-01,facility,rename,C,H,Sovu,D
    2007-01-01,facility,merge,B,E,Huye,D
    2007-01-01,facility,merge,H,E,Huye,D
    2008-01-01,facility,split,E,F,Mbazi,D,1
    2008-01-01,facility,split,E,G,Matyazo,D,1
    """
  expect summary(rows, "A", "2000-01-01", "2010-01-01", 2) == "F=1 G=1"
}

test "a translation can take max_steps and no more" {
  renamings = List.filled_by(max_steps + 1, i => "{2001 + i}-01-01,district,rename,D,D,Name {i}")
  rows = renamings.join("\n")
  expect summary(rows, "D", "2000-01-01", "{2000 + max_steps}-01-01", 3) == "D=3"
  expect summary(rows, "D", "2000-01-01", "9999-01-01", 3) fails TooManySteps {}
}

test "counts that reach a split from several sources are divided as one" {
  rows = """
    2000-01-01,facility,open,,Z,Rango,D
    2002-01-01,facility,rename,Z,A,Rango,D
    2005-01-01,facility,split,A,C,Sovu,D,1
    2005-01-01,facility,split,A,B,Save,D,1
    """
  expect summary_of_all(rows, [("A", "2003-01-01", 1), ("Z", "2001-01-01", 1)], "2010-01-01")
    == "B=1 C=1"
}

test "counts from before and after the target come to rest together" {
  rows = "{split}\n2008-01-01,facility,rename,B,E,Save,D"
  expect summary_of_all(rows, [("A", "2001-01-01", 10), ("E", "2009-01-01", 3)], "2006-01-01")
    == "B=8 C=5"
}

test "with no limit, a translation can take more than max_steps" {
  renamings = List.filled_by(max_steps + 1, i => "{2001 + i}-01-01,district,rename,D,D,Name {i}")
  expect summary_of_all(renamings.join("\n"), [("D", "2000-01-01", 3)], "9999-01-01") == "D=3"
}
