// The terms and lemmas that the proofs in load.stet use.
part of load

spec fn is_by_from(groups: Groups, batch: [Row]) -> Bool {
  (every code, group in groups { group.size > 0 and group == leaving(batch, code) })
    and every row in batch {
      if row.from is some(code) { groups.has(code) }
    }
}

spec fn is_by_to(groups: Groups, batch: [Row]) -> Bool {
  (every code, group in groups { group.size > 0 and group == arriving(batch, code) })
    and every row in batch {
      if row.to is some(target) { groups.has(target.code) }
    }
}

// Whether `holder` was made from `entries`, when `ended` had the holders that they come from.
spec fn is_made_from(holder: Holder, entries: [Row], ended: Ended) -> Bool {
  holder.end is none and starts_as(holder, entries) and every i, link in holder.start.links {
    entries[i].from is some(code) and ended.get(code) == link.other
  }
}

spec fn is_placed(holder: Holder, row: Row, current: Current) -> Bool {
  if row.to?.district is some(code) {
    holder.district is not none and holder.district == current.get((:district, code))
  } else {
    holder.district is none
  }
}

// Whether `entries` all have `code` in `to`, at one date and level, and come from ended holders.
spec fn are_entries_of(entries: [Row], level: Level, code: Str, ended: Ended) -> Bool {
  entries.size > 0 and every row in entries {
    row.date == entries[0].date
      and row.level == level
      and row.to?.code == code
      and if row.from is some(from) { ended.has(from) }
  }
}

spec fn is_taken_by(
  holder: Holder,
  level: Level,
  by_to: Groups,
  ended: Ended,
  current: Current,
) -> Bool {
  holder.level == level
    and by_to.get(holder.code) is some(entries)
    and is_made_from(holder, entries, ended)
    and is_placed(holder, entries[0], current)
}

// Whether `now` is `was` with an entry for each of the holders from `first` on.
spec fn adds_codes(was: Current, now: Current, holders: [Holder], first: Int) -> Bool {
  (every key, id in was { now.get(key) == id })
    and (every id in first..holders.size {
      now.get((holders[id].level, holders[id].code)) == id
        and not was.has((holders[id].level, holders[id].code))
    })
    and every key, id in now {
      was.get(key) == id
        or (first <= id < holders.size and key == (holders[id].level, holders[id].code))
    }
}

spec fn leads_to(end: Boundary, exits: [Row], current: Current) -> Bool {
  ends_as(end, exits) and every i, link in end.links {
    exits[i].to is some(target) and current.get((exits[i].level, target.code)) == link.other
  }
}

// Whether `exits` are a valid change on one date, and lead to codes that are in use.
spec fn are_ready(exits: [Row], current: Current) -> Bool {
  are_valid_exits(exits) and every row in exits {
    row.date == exits[0].date
      and if row.to is some(target) { current.has((row.level, target.code)) }
  }
}

spec fn is_same_but_end(was: Holder, now: Holder) -> Bool {
  now.level == was.level
    and now.code == was.code
    and now.name == was.name
    and now.district == was.district
    and now.start == was.start
}

// Whether `current` has just the holders that haven't ended.
spec fn is_indexed(holders: [Holder], current: Current) -> Bool {
  (every key, id in current {
    id < holders.size and holders[id].end is none and key == (holders[id].level, holders[id].code)
  })
    and every id, holder in holders {
      if holder.end is none { current.get((holder.level, holder.code)) == id }
    }
}

// Whether `after` is `before` with the rows of `batch` applied, and nothing else.
spec fn is_applied(before: [Holder], after: [Holder], batch: [Row]) -> Bool {
  before.size <= after.size
    and (every id, was in before {
      is_same_but_end(was, after[id])
        and (after[id].end == was.end
          or (was.end is none and is_ended_by(after, after[id], leaving(batch, was.code))))
    })
    and (every id in before.size..after.size {
      after[id].end is none
        and is_begun_by(after, after[id], arriving(batch, after[id].code))
        and (if after[id].district is some(district) { after[district].end is none })
        and every link in after[id].start.links {
          link.other < before.size and before[link.other].end is none
        }
    })
    and (every row in batch {
      row.from is none
        or any id in 0..before.size { before[id].end is none and ends(row, after[id]) }
    })
    and every row in batch {
      row.to is none or any id in before.size..after.size { begins(row, after[id]) }
    }
}

// Holders are only ever added or ended.
spec fn extends(before: [Holder], after: [Holder]) -> Bool {
  before.size <= after.size and every id, was in before {
    is_same_but_end(was, after[id]) and (was.end is none or after[id].end == was.end)
  }
}

spec fn latest(holder: Holder) -> Date { holder.end?.date else holder.start.date }

spec fn is_in(holder: Holder, district: HolderId) -> Bool {
  holder.end is none and holder.district == district
}

// Whether `holder` is a facility that has yet to leave a district which ended today.
spec fn is_left_behind(holders: [Holder], holder: Holder, today: Date) -> Bool {
  holder.end is none
    and holder.start.date < today
    and holder.district is some(id)
    and holders.get(id) is some(district)
    and district.level is :district
    and district.start.date <= holder.start.date
    and district.end?.date == today
}

// What's left of `is_consistent` partway through a day.
spec fn is_under_way(holders: [Holder], today: Date) -> Bool {
  are_apart(holders) and every holder in holders {
    latest(holder) <= today
      and is_in_sequence(holders, holder)
      and (is_housed(holders, holder) or is_left_behind(holders, holder, today))
      and (holder.district is none) == (holder.level is :district)
  }
}

proof fn stays_under_way(
  before: [Holder],
  after: [Holder],
  current: Current,
  batch: [Row],
  today: Date,
) {
  require is_under_way(before, today)
    and is_applied(before, after, batch)
    and is_indexed(after, current)
  require every row in batch { row.date == today }
  require every id, was in before {
    if after[id].end != was.end {
      was.start.date < today
        and (was.level is :facility or every holder in before { holder.start.date < today })
    }
  }

  claim is_under_way(after, today)

  prove extends(before, after)
  prove every id, was in before { after[id].end == was.end or after[id].end?.date == today }
  prove every id in before.size..after.size {
    after[id].start.date == today and after[id].end is none
  }

  prove every holder in after { latest(holder) <= today }
  prove every id, holder in after { is_in_sequence(after, holder) } by { cases id < before.size }
}

// Each run of a sorted file has all the rows of its date.
proof fn days_are_whole(file: [Row]) {
  require every j, row in file {
    every i in 0..j { file[i].date <= row.date }
  }

  decreases file.size

  spec days = file.chunks_by(row => row.date)
  claim every day in days { day == on_date(file, day[0].date) }
  claim every i in 1..days.size { days[i - 1][0].date < days[i][0].date }
  claim every row in file {
    any day in days { day[0].date == row.date }
  }

  if file.size > 0 {
    first = days[0]
    rest = file[first.size..]
    date = file[0].date
    days_are_whole(rest)
    later = rest.chunks_by(row => row.date)
    prove file == first + rest and days == [first] + later
    prove every row in first { row.date == date }
    prove every row in rest { row.date > date }
    prove every day in later { day[0].date > date }
    prove first == on_date(file, date)
    prove every day in later { on_date(file, day[0].date) == on_date(rest, day[0].date) }
  }
}

// Whether `row` moves a facility to the heir of its district, and does nothing else.
spec fn is_move(holders: [Holder], file: [Row], row: Row) -> Bool {
  row.change is :district_change
    and row.level is :facility
    and row.share is none
    and row.back_share is none
    and row.to is some(target)
    and row.from == target.code
    and target.district is some(heir)
    and has_no_row(file, row.date, target.code)
    and every holder in holders {
      if holder.end is none and holder.level is :facility and holder.code == target.code {
        holder.name == target.name
          and holder.district is some(id)
          and id < holders.size
          and is_heir(file, row.date, holders[id], heir)
      }
    }
}

// What was recorded of a holder stays so.
proof fn old_records_stay(before: [Holder], after: [Holder], file: [Row], id: Int) {
  require extends(before, after) and 0 <= id < before.size
  claim if is_start_recorded(before, before[id], file) { is_start_recorded(after, after[id], file) }
  claim if is_end_recorded(before, before[id], file) and after[id].end == before[id].end {
    is_end_recorded(after, after[id], file)
  }
}

proof fn rows_stay_applied(before: [Holder], after: [Holder], rows: [Row]) {
  require extends(before, after) and are_applied(before, rows)
  claim are_applied(after, rows)
}

proof fn batch_is_recorded(
  before: [Holder],
  after: [Holder],
  file: [Row],
  today: Date,
  level: Level,
) {
  spec batch = batch_of(file, today, level)

  require are_recorded(before, file) and is_applied(before, after, batch)

  claim are_recorded(after, file) and are_applied(after, batch) and extends(before, after)

  prove every row in batch { row.date == today and row.level == level }
  prove every id in 0..before.size {
    is_start_recorded(after, after[id], file) and is_end_recorded(after, after[id], file)
  } by {
    old_records_stay(before, after, file, id)
  }
}

proof fn moves_are_recorded(before: [Holder], after: [Holder], file: [Row], batch: [Row]) {
  require are_recorded(before, file) and is_applied(before, after, batch)
  require every row in batch { is_move(before, file, row) }
  claim are_recorded(after, file)

  prove every id in 0..before.size {
    if after[id].end != before[id].end {
      after[id].end is some(end)
        and is_implied(end)
        and after.get(end.links[0].other) is some(later)
        and follows(after, file, after[id], later)
    }
  } by {
    exits = leaving(batch, before[id].code)
    prove is_ended_by(after, after[id], exits)
    prove is_move(before, file, exits[0]) and exits.size == 1
  }

  prove every id in 0..before.size {
    is_start_recorded(after, after[id], file) and is_end_recorded(after, after[id], file)
  } by {
    old_records_stay(before, after, file, id)
  }

  prove every id in before.size..after.size {
    is_start_recorded(after, after[id], file) and is_end_recorded(after, after[id], file)
  }
}

// A row with this facility's code would have ended it, or given the code a second holder.
proof fn unchanged_has_no_row(holders: [Holder], file: [Row], today: Date, holder: Holder) {
  require is_under_way(holders, today) and are_applied(holders, batch_of(file, today, :facility))
  require holders.has(holder)
    and holder.level is :facility
    and holder.end is none
    and holder.start.date < today
  claim has_no_row(file, today, holder.code)

  prove every other in holders {
    if other.level is :facility and other.code == holder.code {
      other.start.date < today and other.end?.date != today
    }
  }

  prove every row in batch_of(file, today, :facility) {
    row.from != holder.code and row.to?.code != holder.code
  }
}

// Whether `row` moves one of the facilities in `district` along one of that district's links.
spec fn moves_one_of(holders: [Holder], district: HolderId, row: Row) -> Bool {
  row.change is :district_change
    and row.level is :facility
    and row.share is none
    and row.back_share is none
    and row.to is some(target)
    and row.from == target.code
    and (any holder in holders {
      is_in(holder, district) and holder.code == target.code and holder.name == target.name
    })
    and holders.get(district) is some(was)
    and was.end is some(end)
    and any link in end.links {
      holders.get(link.other) is some(heir)
        and target.district == heir.code
        and (end.links.size == 1 or (heir.code == was.code and heir.name == was.name))
    }
}

proof fn moves_to_heir(
  holders: [Holder],
  current: Current,
  file: [Row],
  district: HolderId,
  row: Row,
) {
  require is_indexed(holders, current) and is_under_way(holders, row.date)
  require are_recorded(holders, file) and are_applied(holders, batch_of(file, row.date, :facility))
  require moves_one_of(holders, district, row)
  claim is_move(holders, file, row)

  if holders.first_where(each => is_in(each, district) and row.from == each.code) is some(holder) {
    was = holders[district]
    prove is_left_behind(holders, holder, row.date)
    unchanged_has_no_row(holders, file, row.date, holder)
    prove is_ended_by(holders, was, leaving(batch_of(file, row.date, :district), was.code))
  }
}

// Whether `ended` has only holders that have ended, and among them each district that still has a
// facility.
spec fn lists_ended_districts(ended: Ended, holders: [Holder]) -> Bool {
  (every code, id in ended {
    id < holders.size and holders[id].code == code and holders[id].end is not none
  })
    and every holder in holders {
      if holder.end is none and holder.district is some(id) {
        holders.get(id) is some(district)
          and (district.end is none or ended.get(district.code) == id)
      }
    }
}

proof fn districts_are_done(
  before: [Holder],
  after: [Holder],
  current: Current,
  ended: Ended,
  file: [Row],
  today: Date,
) {
  spec batch = batch_of(file, today, :district)

  require is_consistent(before)
    and are_recorded(before, file)
    and every holder in before { latest(holder) < today }
  require is_applied(before, after, batch) and is_indexed(after, current)
  require every id, was in before { (ended.get(was.code) == id) == (after[id].end != was.end) }
  require every code, id in ended { id < before.size and after[id].code == code }

  claim is_under_way(after, today)
    and are_recorded(after, file)
    and are_applied(after, batch)
    and extends(before, after)
  claim every holder in after { holder.level is :district or holder.start.date < today }
  claim lists_ended_districts(ended, after)
  claim every code, _ in ended {
    any row in batch { row.from == code }
  }

  prove is_under_way(before, today)
  stays_under_way(before, after, current, batch, today)
  batch_is_recorded(before, after, file, today, :district)
  prove every id in before.size..after.size {
    after[id].level is :district and after[id].district is none
  }

  prove every was in before {
    if was.end is none and was.district is some(id) { id < before.size and before[id].end is none }
  }
}

proof fn facilities_are_done(
  before: [Holder],
  after: [Holder],
  current: Current,
  ended: Ended,
  file: [Row],
  today: Date,
) {
  spec batch = batch_of(file, today, :facility)

  require is_under_way(before, today)
    and are_recorded(before, file)
    and lists_ended_districts(ended, before)
  require are_applied(before, batch_of(file, today, :district))
  require every holder in before { holder.level is :district or holder.start.date < today }
  require is_applied(before, after, batch) and is_indexed(after, current)

  claim is_under_way(after, today) and are_recorded(after, file) and extends(before, after)
  claim are_applied(after, batch) and are_applied(after, on_date(file, today))
  claim lists_ended_districts(ended, after)

  prove every id, was in before { after[id].end == was.end or was.level is :facility }
  stays_under_way(before, after, current, batch, today)
  batch_is_recorded(before, after, file, today, :facility)
  rows_stay_applied(before, after, batch_of(file, today, :district))
}
