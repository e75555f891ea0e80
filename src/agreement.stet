// What it means for a history to agree with the rows of its file. Only claims use this module.
// It builds up to `are_recorded` and `are_applied`, which `load.from_csv` claims.
import time { Date }
import ./history { Boundary, Holder, Level, Link, is_consistent, is_housed, is_in_sequence }
import ./rows { Row }

// Rows with the same date, level and `from` are a single change, or a split into different codes.
pub spec fn are_valid_exits(exits: [Row]) -> Bool {
  every j, row in exits {
    (row.change is :split) == (exits.size > 1)
      and every i in 0..j { row.to is none or exits[i].to?.code != row.to?.code }
  }
}

// Rows with the same date, level and `to` are a single change or a merger, and agree on the name
// and the district. Any of them may be part of a split.
pub spec fn are_valid_entries(entries: [Row]) -> Bool {
  every row in entries {
    (row.change is :split or (row.change is :merge) == (entries.size > 1))
      and row.to == entries[0].to
  }
}

pub spec fn on_date(file: [Row], date: Date) -> [Row] { file.filter(row => row.date == date) }
pub spec fn leaving(batch: [Row], code: Str) -> [Row] { batch.filter(row => row.from == code) }
pub spec fn arriving(batch: [Row], code: Str) -> [Row] { batch.filter(row => row.to?.code == code) }

// Whether `row` has `holder` in `from`, on the day that it ends.
pub spec fn ends(row: Row, holder: Holder) -> Bool {
  row.level == holder.level and row.from == holder.code and holder.end?.date == row.date
}

// Whether `row` has `holder` in `to`, on the day that it begins.
pub spec fn begins(row: Row, holder: Holder) -> Bool {
  row.level == holder.level and row.to?.code == holder.code and holder.start.date == row.date
}

// A holder's start has a link for each of its rows, with that row's change and back share. An
// opening has none.
pub spec fn starts_as(holder: Holder, entries: [Row]) -> Bool {
  links = holder.start.links
  entries.size > 0
    and are_valid_entries(entries)
    and links.size == (if entries[0].change is :open { 0 } else { entries.size })
    and (every i, link in links { link.change == entries[i].change })
    and every i, row in entries {
      begins(row, holder)
        and row.to?.name == holder.name
        and holder.start.shares.get(i) == row.back_share
    }
}

// The same for its end, with each row's share. A closing has no link.
pub spec fn ends_as(end: Boundary, exits: [Row]) -> Bool {
  exits.size > 0
    and are_valid_exits(exits)
    and end.links.size == (if exits[0].change is :close { 0 } else { exits.size })
    and (every i, link in end.links { link.change == exits[i].change })
    and every i, row in exits { end.date == row.date and end.shares.get(i) == row.share }
}

// Whether `holder` is what `row` puts in use, with that name and in that district.
pub spec fn is_target(holders: [Holder], holder: Holder, row: Row) -> Bool {
  begins(row, holder)
    and row.to?.name == holder.name
    and if holder.district is some(id) {
      holders.get(id) is some(district)
        and district.level is :district
        and row.to?.district == district.code
    } else {
      row.to?.district is none
    }
}

// Each link at the start of `holder` leads to the holder that its row ended.
pub spec fn is_begun_by(holders: [Holder], holder: Holder, entries: [Row]) -> Bool {
  starts_as(holder, entries)
    and is_target(holders, holder, entries[0])
    and every i, link in holder.start.links {
      holders.get(link.other) is some(earlier) and ends(entries[i], earlier)
    }
}

// Each link at the end of `holder` leads to the holder that its row began.
pub spec fn is_ended_by(holders: [Holder], holder: Holder, exits: [Row]) -> Bool {
  holder.end is some(end)
    and ends_as(end, exits)
    and (every row in exits { ends(row, holder) })
    and every i, link in end.links {
      holders.get(link.other) is some(later) and is_target(holders, later, exits[i])
    }
}

pub spec fn batch_of(file: [Row], date: Date, level: Level) -> [Row] {
  on_date(file, date).filter(row => row.level == level)
}

// Whether district `from` is followed by `to` on `date`, as its only successor or as the part that
// keeps its code and its name.
pub spec fn is_heir(file: [Row], date: Date, from: Holder, to: Str) -> Bool {
  exits = leaving(batch_of(file, date, :district), from.code)
  any row in exits {
    row.to?.code == to and (exits.size == 1 or (to == from.code and row.to?.name == from.name))
  }
}

pub spec fn has_no_row(file: [Row], date: Date, facility: Str) -> Bool {
  batch = batch_of(file, date, :facility)
  leaving(batch, facility).is_empty() and arriving(batch, facility).is_empty()
}

// Whether `later` is the facility `earlier`, which has only followed its district. No row of that
// date has its code, so the code can't have been given to another.
pub spec fn follows(holders: [Holder], file: [Row], earlier: Holder, later: Holder) -> Bool {
  date = later.start.date
  earlier.end?.date == date
    and earlier.level is :facility
    and later.level is :facility
    and earlier.code == later.code
    and earlier.name == later.name
    and has_no_row(file, date, later.code)
    and earlier.district is some(was)
    and later.district is some(now)
    and was < holders.size
    and now < holders.size
    and is_heir(file, date, holders[was], holders[now].code)
}

pub spec fn is_implied(boundary: Boundary) -> Bool {
  boundary.links.size == 1
    and boundary.links[0].change is :district_change
    and boundary.shares.is_empty()
}

pub spec fn is_start_recorded(holders: [Holder], holder: Holder, file: [Row]) -> Bool {
  start = holder.start
  is_begun_by(holders, holder, arriving(batch_of(file, start.date, holder.level), holder.code))
    or (is_implied(start)
      and holders.get(start.links[0].other) is some(earlier)
      and follows(holders, file, earlier, holder))
}

pub spec fn is_end_recorded(holders: [Holder], holder: Holder, file: [Row]) -> Bool {
  if holder.end is some(end) {
    is_ended_by(holders, holder, leaving(batch_of(file, end.date, holder.level), holder.code))
      or (is_implied(end)
        and holders.get(end.links[0].other) is some(later)
        and follows(holders, file, holder, later))
  }
}

// Nothing is made up: every holder begins, ends and is linked as the file says.
pub spec fn are_recorded(holders: [Holder], file: [Row]) -> Bool {
  every holder in holders {
    is_start_recorded(holders, holder, file) and is_end_recorded(holders, holder, file)
  }
}

// Nothing is left out: every row ends a holder of its `from`, and begins one of its `to`.
pub spec fn are_applied(holders: [Holder], rows: [Row]) -> Bool {
  every row in rows {
    (row.from is none or any holder in holders { ends(row, holder) })
      and (row.to is none or any holder in holders { begins(row, holder) })
  }
}

// The claims about answers say `is_in_use`, as the code does, so this ties it to the rows' dates. A
// report from the day of a change belongs to the new holder, and one from before it to the old.
pub proof fn change_holds_from_its_date(holder: Holder, first: Row, last: Row, date: Date) {
  require begins(first, holder)
  claim if ends(last, holder) { holder.is_in_use(date) == (first.date <= date < last.date) }
  claim if holder.end is none { holder.is_in_use(date) == (first.date <= date) }
}

spec fn is_cut_by(row: Row, earlier: Holder, later: Holder) -> Bool {
  (row.change is :close and ends(row, earlier)) or (row.change is :open and begins(row, later))
}

// The harm that a reused code could do. No link joins a holder that a row has closed to a later
// one, or a holder that a row has opened to an earlier one, in either direction.
pub proof fn reuse_is_not_linked(
  holders: [Holder],
  file: [Row],
  holder: Holder,
  link: Link,
  row: Row,
) {
  require are_recorded(holders, file) and holders.has(holder) and file.has(row)
  claim if holder.end is some(end) and end.links.has(link) {
    not is_cut_by(row, holder, holders[link.other])
  }

  claim if holder.start.links.has(link) { not is_cut_by(row, holders[link.other], holder) }

  prove is_start_recorded(holders, holder, file) and is_end_recorded(holders, holder, file)

  batch = batch_of(file, row.date, row.level)
  prove batch.has(row)
  if link.other < holders.size {
    other = holders[link.other]
    prove is_start_recorded(holders, other, file) and is_end_recorded(holders, other, file)
    row_is_used(holders, file, holder, row)
    row_is_used(holders, file, other, row)
    if holder.end is some(end)
        and end.links.has(link)
        and row.change is :open
        and begins(row, other) {
      prove arriving(batch, other.code) == [row]
      prove not follows(holders, file, holder, other)
      exits = leaving(batch_of(file, end.date, holder.level), holder.code)
      prove is_ended_by(holders, holder, exits)
      prove any each in exits { begins(each, other) }
      prove every each in exits {
        if begins(each, other) { arriving(batch, other.code).has(each) }
      }
    }

    if holder.start.links.has(link) and row.change is :close and ends(row, other) {
      prove leaving(batch, other.code) == [row]
      prove not follows(holders, file, other, holder)
      entries = arriving(batch_of(file, holder.start.date, holder.level), holder.code)
      prove is_begun_by(holders, holder, entries)
      prove any each in entries { ends(each, other) }
      prove every each in entries {
        if ends(each, other) { leaving(batch, other.code).has(each) }
      }
    }
  }
}

// The harm that a reform could do. A facility that's still in a district when it ends has a row of
// that date, or else goes on in a district that the old one leads to, and not in one that just has
// its code. After a split, its district has the same code and name as before.
pub proof fn facility_is_not_moved_by_a_guess(
  holders: [Holder],
  file: [Row],
  facility: Holder,
  district: Holder,
  reform: Boundary,
) {
  require is_consistent(holders) and are_recorded(holders, file) and holders.has(facility)
  require facility.district is some(id) and holders.get(id) == district and district.end == reform
  require not (facility.end is some(end) and end.date < reform.date)
  claim (any row in file { row.date == reform.date and ends(row, facility) })
    or (facility.end is some(end)
      and end.links.size == 1
      and holders[end.links[0].other].district is some(now)
      and any link in reform.links {
        link.other == now
          and if link.change is :split {
            holders[now].code == district.code and holders[now].name == district.name
          }
      })

  date = reform.date
  prove is_housed(holders, facility) and facility.end?.date == date and district.level is :district

  exits = leaving(batch_of(file, date, :district), district.code)
  prove is_ended_by(holders, district, exits)

  own_rows = leaving(batch_of(file, date, facility.level), facility.code)
  if is_ended_by(holders, facility, own_rows) {
    prove file.has(own_rows[0]) and ends(own_rows[0], facility)
  } else if facility.end is some(end) {
    later = holders[end.links[0].other]
    prove is_implied(end) and follows(holders, file, facility, later)
    if later.district is some(now) {
      heir = holders[now]
      prove is_heir(file, date, district, heir.code)

      // A code has one holder at a time, so the heir is the district that its row began.
      prove every i, link in reform.links {
        if exits[i].to?.code == heir.code { link.other == now and exits[i].to?.name == heir.name }
      } by {
        prove begins(exits[i], holders[link.other]) and exits[i].date == date
      }
    }
  }
}

// A holder that a row ends or begins has its links from that row's group, and not from a district.
proof fn row_is_used(holders: [Holder], file: [Row], holder: Holder, row: Row) {
  require is_start_recorded(holders, holder, file)
    and is_end_recorded(holders, holder, file)
    and file.has(row)

  spec batch = batch_of(file, row.date, row.level)
  spec exits = leaving(batch, holder.code)
  spec entries = arriving(batch, holder.code)
  claim if ends(row, holder) { exits.has(row) and is_ended_by(holders, holder, exits) }
  claim if begins(row, holder) { entries.has(row) and is_begun_by(holders, holder, entries) }

  prove batch.has(row)
}
