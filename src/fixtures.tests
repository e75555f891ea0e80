// The histories and rows that tests start from, and the words in which they state amounts.
import time { Date }
import ./history { History }
import ./load
import ./pieces { ReportRow }
import ./translate { Portion }

pub const header = "date,level,change,from,to,name,district,share,back_share"

pub fn day(text: Str) -> Date { Date.parse(text) else panic("a test's date is valid") }

// Adds the header, and the empty cells that each row leaves off its end.
pub fn file_of(rows: Str) -> Text {
  lines = rows.lines().map(row => "{row}{",".repeat(header.count(",") - row.count(","))}\n")
  "{header}\n{lines.join("")}"
}

pub fn history_of(rows: Str) -> History { load.from_csv(file_of(rows)) }

const sample_bytes: [u8] = embed "../sample/history.csv"

pub fn sample_file() -> Text { sample_bytes.utf8() else panic("the sample is text") }

pub fn sample(more_rows: Str = "") -> History { load.from_csv(sample_file() + more_rows) }

// Reads a report's rows, written as in "F100 2008-01-01 5, F101 2008-01-01 6".
pub fn report_rows(text: Str) -> List<ReportRow> {
  text.split(',').map(row => {
    [code, date, count] = row.words().list()[..] else panic("a row has three values")
    ReportRow { code, date: day(date), count: count.to_int() else panic("it's a count") }
  })
}

// Writes each portion as "F100=5" or, if it's partial, as "F100>=5".
pub fn portions_in_words(history: History, portions: [Portion]) -> List<Text> {
  portions.map(portion => {
    sign = if portion.is_partial { ">=" } else { "=" }
    "{history.holders[portion.holder].code}{sign}{portion.count}"
  })
}
