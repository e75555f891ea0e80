// Helpers for the other tests.
import time { Date }
import ./history { History }
import ./load

pub const header = "date,level,change,from,to,name,district,share,back_share"

pub fn day(text: Str) -> Date { Date.parse(text) else panic("a test's date is valid") }

// Adds the header, and the empty cells that each row leaves off its end.
pub fn file_of(rows: Str) -> Text {
  lines = rows.lines().map(row => "{row}{",".repeat(header.count(",") - row.count(","))}\n")
  "{header}\n{lines.join("")}"
}

pub fn history_of(rows: Str) -> History { load.from_csv(file_of(rows)) }
