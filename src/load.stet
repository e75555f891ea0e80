// Builds a History from a file's rows, and refuses rows that contradict each other.
//
// The rows of one date happen at once. Each `from` is a code as it was on the day before, and each
// `to` is a code as it is from that day on. So codes can be swapped, and the rows' order doesn't
// matter.
part proofs/load

import time { Date }
import ./agreement {
  are_applied, are_recorded, are_valid_entries, are_valid_exits, arriving, batch_of, begins, ends,
  ends_as, follows, has_no_row, is_begun_by, is_end_recorded, is_ended_by, is_heir, is_implied,
  is_start_recorded, is_target, leaving, on_date, starts_as,
}
import ./history {
  Boundary, History, Holder, HolderId, Level, Link, Share, are_apart, heir_of, is_consistent,
  is_housed, is_in_sequence,
}
import ./rows { InvalidRow, Problem, Row, Target }

// Rows of one date and level, under one of their codes.
type Groups = Map<Text, List<Row>>

// The holders that rows of one date and level ended, by code.
type Ended = Map<Text, HolderId>

type Current = Map<(Level, Text), HolderId>

type Builder {
  holders: List<Holder> = [],
  current: Current = Map(),                        // who holds each code, after the rows so far
  members: Map<HolderId, List<HolderId>> = Map(),  // the facilities that each district has had
}
  claim every district, ids in @members {
    every id in ids { id < @holders.size and @holders[id].district == district }
  }
  claim every id, holder in @holders {
    if holder.district is some(district) { @members.get(district) is some(ids) and ids.has(id) }
  }

fn refusal(row: Row, problem: Problem) -> InvalidRow { InvalidRow { line: row.line, problem } }

// Checks the rows that have the same `from`.
fn check_exits(exits: [Row]) {
  claim succeeds == are_valid_exits(exits)

  var targets = Set<Text>()
  for at, row in exits {
    invariant every code: Text {
      targets.has(code) == any i in 0..at { exits[i].to?.code == code }
    }

    if exits.size == 1 and row.change is :split { fail refusal(row, :lone_split) }
    if exits.size > 1 and row.change is not :split { fail refusal(row, :repeated_from) }
    if row.to is some(target) and not targets.add(target.code) { fail refusal(row, :repeated_link) }
  }
}

// Checks the rows that have the same `to`. A part of a split can go straight into a merger, as when
// borders are redrawn.
fn check_entries(entries: [Row]) {
  claim succeeds == are_valid_entries(entries)

  for row in entries {
    if entries.size == 1 and row.change is :merge { fail refusal(row, :lone_merge) }
    if entries.size > 1 and row.change is not :merge | :split { fail refusal(row, :repeated_to) }
    if row.to != entries[0].to { fail refusal(row, :different_targets) }
  }
}

// A group has all of its shares or none. Filling in the missing ones would be a guess.
fn shares_of(group: [Row], share: fn(Row) -> Share?) -> List<Share> {
  claim if succeeds {
    result.is_empty() or (result.size == group.size > 1 and result.any(each => each > 0))
  }

  claim if succeeds {
    every i, row in group { result.get(i) == share(row) }
  }

  shares = group.filter_map(share)
  if shares.is_empty() { return [] }
  if group.size == 1 { fail refusal(group[0], :stray_share) }
  if group.first_where(row => share(row) is none) is some(row) { fail refusal(row, :missing_share) }
  if not shares.any(each => each > 0) { fail refusal(group[0], :zero_shares) }
  shares
}

// `other` finds the holder on the far side of a row, if it has one.
fn boundary(group: [Row], share: fn(Row) -> Share?, other: fn(Row) -> HolderId?) -> Boundary {
  claim if succeeds { group.size > 0 and result.date == group[0].date }
  claim if succeeds {
    every i, row in group { result.shares.get(i) == share(row) }
  }

  claim if succeeds and every row in group { other(row) is none } { result.links.is_empty() }
  claim if succeeds and every row in group { other(row) is not none } {
    result.links.size == group.size and every i, link in result.links {
      link.change == group[i].change and link.other == other(group[i])
    }
  }

  Boundary {
    date: group[0].date,
    links: group.filter_map(row => Link { change: row.change, other: try other(row) }),
    shares: shares_of(group, share),
  }
}

fn Builder.district_of(self, row: Row, target: Target) -> HolderId? {
  code = try target.district
  @current.get((:district, code)) else fail refusal(row, :unknown_district)
}

// A facility that's renamed stays in its district, or in one that replaces it that day. This
// catches a row that still has a district's old code, after another district has taken it.
fn Builder.check_rename(self, row: Row, before: HolderId, after: HolderId?) {
  district = @holders[before].district else return
  has_stayed = after == district
    or (@holders[district].end is some(end) and end.links.any(link => link.other == after))
  if not has_stayed { fail refusal(row, :moved_by_rename) }
}

fn Builder.add(edit self, take holder: Holder) {
  @current[(holder.level, holder.code)] = @holders.size
  if holder.district is some(district) { @members.get_or_insert(district, []).push(@holders.size) }
  @holders.push(holder)
}

fn grouped(batch: [Row]) -> (Groups, Groups) {
  claim is_by_from(result.0, batch) and is_by_to(result.1, batch)

  var by_from = Groups(), by_to = Groups()
  for at, row in batch {
    invariant every code: Text { (by_from.get(code) else []) == leaving(batch[..at], code) }
    invariant every code: Text { (by_to.get(code) else []) == arriving(batch[..at], code) }
    invariant every _, group in by_from { group.size > 0 }
    invariant every _, group in by_to { group.size > 0 }

    if row.from is some(code) { by_from.get_or_insert(code, []).push(row) }
    if row.to is some(target) { by_to.get_or_insert(target.code, []).push(row) }
  }

  (by_from, by_to)
}

// Returns the holders whose codes were freed.
fn Builder.free_codes(edit self, level: Level, by_from: Groups) -> Ended {
  claim @holders == old @holders and identical(@members, old @members)
  claim if succeeds {
    every _, exits in by_from { are_valid_exits(exits) }
  }

  claim if succeeds {
    every code: Text { result.has(code) == by_from.has(code) }
  }

  claim if succeeds {
    every code, id in result { (old @current).get((level, code)) == id }
  }

  claim if succeeds {
    every key: (Level, Text) {
      @current.get(key)
        == if key.0 == level and by_from.has(key.1) { none } else { (old @current).get(key) }
    }
  }

  var ended = Ended()
  for code, exits in by_from {
    invariant every each: Text {
      ended.has(each) == (by_from.has(each) and not _rest.has(each))
    }

    invariant every each, id in ended { (old @current).get((level, each)) == id }
    invariant every key: (Level, Text) {
      @current.get(key)
        == if key.0 == level and ended.has(key.1) { none } else { (old @current).get(key) }
    }

    ended[code] = @current.swap_remove((level, code)) else fail refusal(exits[0], :not_in_use)
    check_exits(exits)
  }

  ended
}

fn Builder.new_holder(self, entries: [Row], ended: Ended) -> Holder {
  proved require every row in entries {
    row.date == entries[0].date
      and row.level == entries[0].level
      and if row.from is some(code) { ended.has(code) }
  }

  claim if succeeds {
    is_made_from(result, entries, ended) and is_placed(result, entries[0], @current)
  }

  check_entries(entries)
  row = entries[0]
  target = row.to else panic("these rows were grouped by their to")
  district = @district_of(row, target)
  start = boundary(entries, entry => entry.back_share, entry => ended.get(try entry.from))
  if row.change is :rename { @check_rename(row, start.links[0].other, district) }
  Holder { level: row.level, code: target.code, name: target.name, district, start }
}

fn Builder.take_codes(edit self, level: Level, by_to: Groups, ended: Ended) {
  proved require every code, entries in by_to { are_entries_of(entries, level, code, ended) }
  spec first = old @holders.size
  claim first <= @holders.size and every id in 0..first { @holders[id] == (old @holders)[id] }
  claim if succeeds { adds_codes(old @current, @current, @holders, first) }
  claim if succeeds {
    every id in first..@holders.size {
      is_taken_by(@holders[id], level, by_to, ended, old @current)
    }
  }

  claim if succeeds {
    every code, _ in by_to {
      @current.has((level, code)) and not (old @current).has((level, code))
    }
  }

  for code, entries in by_to {
    invariant adds_codes(old @current, @current, @holders, first)
    invariant every id in first..@holders.size {
      is_taken_by(@holders[id], level, by_to, ended, old @current)
    }

    invariant every each, _ in by_to {
      _rest.has(each) or (@current.has((level, each)) and not (old @current).has((level, each)))
    }

    if @current.has((level, code)) { fail refusal(entries[0], :code_taken) }
    @add(@new_holder(entries, ended))
  }
}

fn Builder.new_end(self, exits: [Row]) -> Boundary {
  proved require are_valid_exits(exits)
  proved require every row in exits {
    row.date == exits[0].date
      and if row.to is some(target) { @current.has((row.level, target.code)) }
  }

  claim if succeeds { leads_to(result, exits, @current) }

  boundary(exits, row => row.share, row => @current.get((row.level, try row.to?.code)))
}

fn Builder.end_holders(edit self, by_from: Groups, ended: Ended) {
  proved require every _, exits in by_from { are_ready(exits, @current) }
  proved require every code, id in ended { id < @holders.size and @holders[id].code == code }
  claim identical(@current, old @current)
    and identical(@members, old @members)
    and @holders.size == old @holders.size
  claim every id, was in old @holders {
    is_same_but_end(was, @holders[id])
      and (ended.get(was.code) == id or @holders[id].end == was.end)
  }

  claim if succeeds {
    every code, id in ended {
      by_from.get(code) is some(exits)
        and @holders[id].end is some(end)
        and leads_to(end, exits, @current)
    }
  }

  for code, id in ended {
    invariant every each, at in ended {
      _rest.has(each)
        or (by_from.get(each) is some(group)
          and @holders[at].end is some(end)
          and leads_to(end, group, @current))
    }

    exits = by_from.get(code) else panic("only a code in from was ended")
    @holders[id].end = @new_end(exits)
  }
}

// Applies all the rows of one date and level. Every old code is freed before any new one is taken.
fn Builder.apply(edit self, level: Level, batch: [Row]) -> Ended {
  proved require is_indexed(@holders, @current)
  proved require every row in batch { row.level == level and row.date == batch[0].date }
  claim if succeeds { is_indexed(@holders, @current) }
  claim if succeeds { is_applied(old @holders, @holders, batch) }
  claim if succeeds {
    every id, was in old @holders {
      (result.get(was.code) == id) == (@holders[id].end != was.end)
    }
  }

  claim if succeeds {
    every code, id in result { id < old @holders.size and @holders[id].code == code }
  }

  (by_from, by_to) = grouped(batch)
  ended = @free_codes(level, by_from)
  spec freed = @current
  @take_codes(level, by_to, ended)
  spec taken = @holders
  @end_holders(by_from, ended)
  spec before = old @holders
  prove is_indexed(@holders, @current)
  prove every id, was in before { is_same_but_end(was, @holders[id]) }
  prove every id in before.size..@holders.size { @holders[id] == taken[id] }
  prove every id in before.size..@holders.size {
    is_taken_by(@holders[id], level, by_to, ended, freed)
  }

  prove every code, id in ended {
    id < before.size
      and before[id].end is none
      and @holders[id].code == code
      and @holders[id].level == level
      and @holders[id].end?.date == batch[0].date
  }

  prove every id in before.size..@holders.size {
    if @holders[id].district is some(d) {
      @holders[d].end is none and @holders[d].level is :district
    }
  }

  prove every id in before.size..@holders.size {
    is_target(@holders, @holders[id], arriving(batch, @holders[id].code)[0])
  }

  prove every id in before.size..@holders.size {
    is_begun_by(@holders, @holders[id], arriving(batch, @holders[id].code))
  }

  prove every row in batch {
    if row.to is some(target) {
      @current.get((level, target.code)) is some(id)
        and id >= before.size
        and is_target(@holders, @holders[id], row)
    }
  }

  prove every code, id in ended { is_ended_by(@holders, @holders[id], leaving(batch, code)) }
  ended
}

// Returns a row for each facility that's still in `district`, which `cause` has just ended.
fn Builder.rows_to_follow(self, district: HolderId, cause: Row) -> List<Row> {
  claim if succeeds {
    every row in result {
      row.date == cause.date and moves_one_of(@holders, district, row)
    }
  }

  claim if succeeds {
    every holder in @holders {
      if is_in(holder, district) {
        any row in result { row.from == holder.code }
      }
    }
  }

  var implied = List<Row>()
  members = @members.get(district) else []
  for at, id in members {
    invariant every each in members[..at] {
      if @holders[each].end is none {
        any row in implied { row.from == @holders[each].code }
      }
    }

    facility = @holders[id]
    if facility.end is not none { continue }
    heir = heir_of(@holders, district) else fail refusal(cause, :stranded_facility(facility.code))
    implied.push(Row {
      line: cause.line,
      date: cause.date,
      level: :facility,
      change: :district_change,
      from: facility.code,
      to: Target { code: facility.code, name: facility.name, district: @holders[heir].code },
      share: none,
      back_share: none,
    })
  }

  implied
}

// Moves the facilities that are still in `district`, which `cause` has just ended.
fn Builder.follow(edit self, district: HolderId, cause: Row, file: ProofOnly<List<Row>>) {
  proved require is_indexed(@holders, @current) and is_under_way(@holders, cause.date)
  proved require district < @holders.size and @holders[district].end is not none
  proved require are_recorded(@holders, file)
    and are_applied(@holders, batch_of(file, cause.date, :facility))
  claim if succeeds { are_recorded(@holders, file) }
  claim if succeeds {
    is_indexed(@holders, @current) and is_under_way(@holders, cause.date)
  }

  claim if succeeds { extends(old @holders, @holders) }
  claim if succeeds {
    every holder in @holders {
      if holder.end is none and holder.district is some(id) and @holders[id].end is not none {
        id != district
          and id < old @holders.size
          and (old @holders)[id].end is not none
          and any was in old @holders { is_in(was, id) }
      }
    }
  }

  implied = @rows_to_follow(district, cause)
  prove every row in implied { is_move(@holders, file, row) } by {
    moves_to_heir(@holders, @current, file, district, row)
  }

  // A row's code only fits the facility that it was made for. This step saves a long search.
  prove every row in implied {
    every holder in @holders {
      if holder.end is none and holder.level == row.level and row.from == holder.code {
        is_in(holder, district)
      }
    }
  }

  _ = @apply(:facility, implied)
  proof moves_are_recorded(old @holders, @holders, file, implied)
  prove every id, was in old @holders {
    if @holders[id].end != was.end { is_in(was, district) }
  }

  prove every id, was in old @holders {
    if is_in(was, district) { @holders[id].end is not none }
  }

  proof stays_under_way(old @holders, @holders, @current, implied, cause.date)
}

// Moves the facilities of every district that `district_rows` have ended.
fn Builder.follow_all(
  edit self,
  take ended: Ended,
  district_rows: [Row],
  file: ProofOnly<List<Row>>,
  today: ProofOnly<Date>,
) {
  proved require every row in district_rows { row.date == today }
  proved require is_indexed(@holders, @current) and is_under_way(@holders, today)
  proved require are_recorded(@holders, file)
    and are_applied(@holders, batch_of(file, today, :facility))
  proved require lists_ended_districts(ended, @holders)
  proved require every code, _ in ended {
    any row in district_rows { row.from == code }
  }

  claim if succeeds {
    is_indexed(@holders, @current) and is_under_way(@holders, today) and is_consistent(@holders)
  }

  claim if succeeds {
    are_recorded(@holders, file) and extends(old @holders, @holders)
  }

  for at, row in district_rows {
    invariant is_indexed(@holders, @current) and is_under_way(@holders, today)
    invariant lists_ended_districts(ended, @holders)
    invariant every code, _ in ended {
      any k in at..district_rows.size { district_rows[k].from == code }
    }

    district = ended.swap_remove(row.from else continue) else continue
    proof rows_stay_applied(old @holders, @holders, batch_of(file, today, :facility))
    @follow(district, row, file)
  }
}

// Districts come first, since facilities refer to them. A facility with no row of its own then
// follows its district.
fn Builder.apply_day(edit self, day: [Row], file: ProofOnly<List<Row>>) {
  proved require day.size > 0 and day == on_date(file, day[0].date)
  spec today = day[0].date
  proved require is_indexed(@holders, @current)
    and is_consistent(@holders)
    and are_recorded(@holders, file)
  proved require every holder in @holders { latest(holder) < today }
  claim if succeeds {
    is_indexed(@holders, @current) and is_consistent(@holders) and are_recorded(@holders, file)
  }

  claim if succeeds {
    every holder in @holders { latest(holder) <= today }
  }

  claim if succeeds {
    are_applied(@holders, day) and extends(old @holders, @holders)
  }

  district_rows = day.filter(row => row.level is :district)
  facility_rows = day.filter(row => row.level is :facility)
  prove district_rows == batch_of(file, today, :district)
    and facility_rows == batch_of(file, today, :facility)
  ended = @apply(:district, district_rows)
  proof districts_are_done(old @holders, @holders, @current, ended, file, today)
  spec midway = @holders
  _ = @apply(:facility, facility_rows)
  proof facilities_are_done(midway, @holders, @current, ended, file, today)
  spec applied = @holders
  @follow_all(ended, district_rows, file, proof_only(today))
  proof rows_stay_applied(applied, @holders, day)
}

// This puts each holder's links in order of their codes, which settles ties in rounding.
fn in_order(file: [Row]) -> List<Row> {
  claim is_permutation(result, file)
  claim every j, row in result {
    every i in 0..j { result[i].date <= row.date }
  }

  file.sorted_by(row => (row.date, row.from else "", row.to?.code else ""))
}

pub fn from_csv(text: Str) -> History {
  // The history has all that the file's rows say, and nothing else. Every History is consistent, so
  // the rows don't contradict each other.
  claim if succeeds {
    rows.parse(text) returns file
      and are_recorded(result.holders, in_order(file))
      and are_applied(result.holders, file)
  }

  var builder = Builder {}
  sorted = in_order(rows.parse(text))
  days = sorted.chunks_by(row => row.date)
  proof days_are_whole(sorted)
  for at, day in days {
    invariant is_indexed(builder.holders, builder.current) and is_consistent(builder.holders)
    invariant at == days.size
      or every holder in builder.holders { latest(holder) < days[at][0].date }
    invariant are_recorded(builder.holders, sorted)
    invariant every i in 0..at { are_applied(builder.holders, days[i]) }

    spec before = builder.holders
    builder.apply_day(day, proof_only(sorted))
    prove every i in 0..at { are_applied(builder.holders, days[i]) } by {
      rows_stay_applied(before, builder.holders, days[i])
    }
  }

  prove every row in sorted {
    any day in days { day.has(row) }
  }

  History(builder.holders)
}
