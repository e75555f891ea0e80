// What it means for a history to agree with the rows of its file. Only claims use this module.
import time { Date }
import ./history { Boundary, Holder }
import ./rows { Row }

// Rows with the same date, level and `from` are a single change, or a split into different codes.
pub spec fn are_valid_exits(exits: [Row]) -> Bool {
  every j, row in exits {
    (row.change is :split) == (exits.size > 1)
      and every i in 0..j { row.to is none or exits[i].to?.code != row.to?.code }
  }
}

// Rows with the same date, level and `to` are a single change or a merger, and agree on the name
// and the district. Any of them may be part of a split.
pub spec fn are_valid_entries(entries: [Row]) -> Bool {
  every row in entries {
    (row.change is :split or (row.change is :merge) == (entries.size > 1))
      and row.to == entries[0].to
  }
}

pub spec fn on_date(file: [Row], date: Date) -> [Row] { file.filter(row => row.date == date) }
pub spec fn leaving(batch: [Row], code: Str) -> [Row] { batch.filter(row => row.from == code) }
pub spec fn arriving(batch: [Row], code: Str) -> [Row] { batch.filter(row => row.to?.code == code) }

// Whether `row` has `holder` in `from`, on the day that it ends.
pub spec fn ends(row: Row, holder: Holder) -> Bool {
  row.level == holder.level and row.from == holder.code and holder.end?.date == row.date
}

// Whether `row` has `holder` in `to`, on the day that it begins.
pub spec fn begins(row: Row, holder: Holder) -> Bool {
  row.level == holder.level and row.to?.code == holder.code and holder.start.date == row.date
}

// A holder's start has a link for each of its rows, with that row's change and back share. An
// opening has none.
pub spec fn starts_as(holder: Holder, entries: [Row]) -> Bool {
  links = holder.start.links
  entries.size > 0
    and are_valid_entries(entries)
    and links.size == (if entries[0].change is :open { 0 } else { entries.size })
    and (every i, link in links { link.change == entries[i].change })
    and every i, row in entries {
      begins(row, holder)
        and row.to?.name == holder.name
        and holder.start.shares.get(i) == row.back_share
    }
}

// The same for its end, with each row's share. A closing has no link.
pub spec fn ends_as(end: Boundary, exits: [Row]) -> Bool {
  exits.size > 0
    and are_valid_exits(exits)
    and end.links.size == (if exits[0].change is :close { 0 } else { exits.size })
    and (every i, link in end.links { link.change == exits[i].change })
    and every i, row in exits { end.date == row.date and end.shares.get(i) == row.share }
}

// Whether `holder` is what `row` puts in use, with that name and in that district.
pub spec fn is_target(holders: [Holder], holder: Holder, row: Row) -> Bool {
  begins(row, holder)
    and row.to?.name == holder.name
    and if holder.district is some(id) {
      holders.get(id) is some(district)
        and district.level is :district
        and row.to?.district == district.code
    } else {
      row.to?.district is none
    }
}

// Each link at the start of `holder` leads to the holder that its row ended.
pub spec fn is_begun_by(holders: [Holder], holder: Holder, entries: [Row]) -> Bool {
  starts_as(holder, entries)
    and is_target(holders, holder, entries[0])
    and every i, link in holder.start.links {
      holders.get(link.other) is some(earlier) and ends(entries[i], earlier)
    }
}

// Each link at the end of `holder` leads to the holder that its row began.
pub spec fn is_ended_by(holders: [Holder], holder: Holder, exits: [Row]) -> Bool {
  holder.end is some(end)
    and ends_as(end, exits)
    and (every row in exits { ends(row, holder) })
    and every i, link in end.links {
      holders.get(link.other) is some(later) and is_target(holders, later, exits[i])
    }
}
