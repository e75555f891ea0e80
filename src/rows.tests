import ./fixtures { file_of, header, sample_file }

// Picks one of the sample's cells, which may be in its header.
data Spot { line: u8, column: u8 }

// The sample's cells, with a column of notes that the server ignores.
fn sample_cells() -> List<List<Text>> {
  sample_file().lines().map(line => "{line},note".split(',').map(cell => "{cell}"))
}

fn cell_at(edit cells: List<List<Text>>, spot: Spot) -> edit Text {
  edit line = cells[spot.line % cells.size]
  line[spot.column % line.size]
}

fn file_with(cells: [List<Text>]) -> Text { cells.map(line => line.join(",")).join("\n") }

test "ditto marks don't turn two rows into one" {
  file = file_of("""
    2005-01-01,facility,split,F1,A,Rango,D1,1
    2005-01-01,facility,split,F1,B,",D1,2
    2005-01-01,facility,split,F1,C,",D1,7
    """)
  expect parse(file) fails InvalidRow { line: 3, problem: :line_break }
}

test "a quoted cell can have commas and quotes" {
  file = "{header}\n" + `2005-01-01,district,open,,D1,"Huye, ""Butare""",,,`
  expect parse(file)[0].to?.name == `Huye, "Butare"`
}

test "wherever quotes are typed, a file is refused or each of its lines is a row" (
  first_line: u8,
  second_line: u8,
) {
  // Quotes in the same column leave the right number of cells, so they're the hardest to notice.
  for column in u8(0)..10 {
    var cells = sample_cells()
    cell_at(edit cells, Spot { line: first_line, column }).insert(0, "\"")
    cell_at(edit cells, Spot { line: second_line, column }).add("\"")
    rows = parse(file_with(cells)) catch _ { continue }
    expect rows.map(row => row.line) == List.filled_by(cells.size - 1, i => i + 2)
  }
}

table Ending | characters: Str {
  lf         | "\n"
  crlf       | "\r\n"
  cr         | "\r"
}

test "however the lines between two quotes end, a file is refused at the first of them" (
  first: Spot,
  endings: [Ending; 3],
) {
  for span in 1..=endings.size {
    var cells = sample_cells(), file = ""
    top = first.line % (cells.size - span)
    cell_at(edit cells, Spot { ..first, line: u8(top) }).insert(0, "\"")
    cell_at(edit cells, Spot { ..first, line: u8(top + span) }).add("\"")
    for at, line in cells {
      ending = if top <= at < top + span { endings[at - top] } else { Ending.lf }
      file.add("{line.join(",")}{ending.characters}")
    }

    expect parse(file) fails InvalidRow { line, problem: :line_break } and line == top + 1
  }
}

test "a blank row is skipped, however many cells it has, and even above the header" {
  row = "2005-01-01,district,open,,D1,Huye,,,"
  file = each("{header}\n \n{row}", "{header}\n,,\n{row}", ",,,,,,,,\n{header}\n{row}")
  expect parse(file).map(each => each.line) == [3]
}

test "blank rows, anywhere, only change the numbers of the lines" (blanks: List<Spot>) {
  var cells = sample_cells()
  for blank in blanks {
    cells.insert(
      blank.line % (cells.size + 1),
      List.filled_by(blank.column % 12, i => " ".repeat(i % 3)),
    )
  }

  var expected = parse(file_with(sample_cells())), count = 0
  for at, line in cells {
    if line.first() is some(date) and date.starts_with("20") {
      expected[count].line = at + 1
      count += 1
    }
  }

  expect parse(file_with(cells)) == expected
}

test "a file reads the same with a byte-order mark, CR LF and every cell in quotes" {
  lines = sample_cells().map(line => line.map(cell => "\"{cell}\"").join(","))
  expect parse("\u{feff}{lines.join("\r\n")}\r\n") == parse(file_with(sample_cells()))
}

test "a row with too few or too many cells is refused, with its line" {
  row = "2005-01-01,district,open,,D1,Huye{each(",,", ",,,,")}"
  expect parse("{header}\n,,\n{row}") fails csv.ParseError { line: 3, kind: :wrong_cell_count }
}

test "two extra columns are ignored, even if they have the same name" {
  sample = sample_file()
  file = sample.replace("\n", ",x,y\n").replace("{header},x,y", "{header},source,source")
  expect parse(file) == parse(sample)
}

// Adds a column at `spot`, whose line picks the heading.
fn add_column(edit cells: List<List<Text>>, spot: Spot, headings: [Str]) {
  for at, edit line in cells {
    cell = if at == 0 { headings[spot.line % headings.size] } else { "7" }
    line.insert(spot.column % (line.size + 1), cell)
  }
}

fn with_extra_columns(extras: [Spot]) -> List<List<Text>> {
  var cells = sample_cells()
  for extra in extras {
    add_column(edit cells, extra, ["note", " note", "", "Share", "shares"])
  }

  cells
}

test "extra columns change nothing, whatever their places and names" (extras: List<Spot>) {
  expect parse(file_with(with_extra_columns(extras))) == parse(file_with(sample_cells()))
}

test "any column that's read is refused by name if it's repeated" (
  extras: List<Spot>,
  repeat: Spot,
) {
  for blank_lines, name in header.split(',').list() {
    var cells = with_extra_columns(extras)
    add_column(edit cells, repeat, [name, " {name}\u{a0}"])
    _ = parse("\n".repeat(blank_lines) + file_with(cells)) catch e {
      expect "{e}" == "line {blank_lines + 1}: the header repeats a column: {name}"
      continue
    }

    panic("the file is refused")
  }
}

test "a no-break space after a code doesn't make it another code" {
  file = file_of("2005-01-01,facility,open,,F1\u{a0},Save,D1")
  expect parse(file)[0].to?.code == "F1"
}

// Every kind of space but a line break, and the marks that come unseen with pasted text.
const unseen =
  " \t\u{b}\u{c}\u{85}\u{a0}\u{ad}\u{1680}\u{2000}\u{2001}\u{2002}\u{2003}\u{2004}\u{2005}"
    + "\u{2006}\u{2007}\u{2008}\u{2009}\u{200a}\u{200b}\u{200c}\u{200d}\u{200e}\u{200f}\u{2028}\u{2029}"
    + "\u{202a}\u{202c}\u{202f}\u{205f}\u{2060}\u{3000}\u{feff}"

test "nothing unseen around a cell changes what a file says" (spot: Spot) {
  expected = parse(file_with(sample_cells()))
  for mark in unseen.chars {
    var cells = sample_cells()
    edit cell = cell_at(edit cells, spot)
    cell = "{mark}{cell} {mark}"
    cells.push(["{mark}", ""])
    expect parse(file_with(cells)) == expected
  }
}
