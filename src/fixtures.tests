// Helpers for the other tests.
import time { Date }
import ./history { History }
import ./load

pub const header = "date,level,change,from,to,name,district"

pub fn day(text: Str) -> Date { Date.parse(text) else panic("a test's date is valid") }

pub fn history_of(rows: Str) -> History { load.from_csv("{header}\n{rows}") }
