// Builds a History from a file's rows, and refuses rows that contradict each other.
//
// The rows of one date happen at once. Each `from` is a code as it was on the day before, and each
// `to` is a code as it is from that day on. So codes can be swapped, and the rows' order doesn't
// matter.
import ./history { Boundary, History, Holder, HolderId, Level, Link, Share }
import ./rows { InvalidRow, Problem, Row, Target }

// Rows of one date and level, under one of their codes.
type Groups = Map<Text, List<Row>>

// The holders that rows of one date and level ended, by code.
type Ended = Map<Text, HolderId>

type Builder {
  holders: List<Holder> = [],
  current: Map<(Level, Text), HolderId> = Map(),   // who holds each code, after the rows so far
  members: Map<HolderId, List<HolderId>> = Map(),  // the facilities that each district has had
}

fn refusal(row: Row, problem: Problem) -> InvalidRow { InvalidRow { line: row.line, problem } }

// Checks the rows that have the same `from`.
fn check_exits(exits: [Row]) {
  var targets = Set<Text>()
  for row in exits {
    if exits.size == 1 and row.change is :split { fail refusal(row, :lone_split) }
    if exits.size > 1 and row.change is not :split { fail refusal(row, :repeated_from) }
    if row.to is some(target) and not targets.add(target.code) { fail refusal(row, :repeated_link) }
  }
}

// Checks the rows that have the same `to`. A part of a split can go straight into a merger, as when
// borders are redrawn.
fn check_entries(entries: [Row]) {
  for row in entries {
    if entries.size == 1 and row.change is :merge { fail refusal(row, :lone_merge) }
    if entries.size > 1 and row.change is not :merge | :split { fail refusal(row, :repeated_to) }
    if row.to != entries[0].to { fail refusal(row, :different_targets) }
  }
}

// A group has all of its shares or none. Filling in the missing ones would be a guess.
fn shares_of(group: [Row], share: fn(Row) -> Share?) -> List<Share> {
  shares = group.filter_map(share)
  if shares.is_empty() { return [] }
  if group.size == 1 { fail refusal(group[0], :stray_share) }
  if group.first_where(row => share(row) is none) is some(row) { fail refusal(row, :missing_share) }
  if not shares.any(each => each > 0) { fail refusal(group[0], :zero_shares) }
  shares
}

// `other` finds the holder on the far side of a row, if it has one.
fn boundary(group: [Row], share: fn(Row) -> Share?, other: fn(Row) -> HolderId?) -> Boundary {
  Boundary {
    date: group[0].date,
    links: group.filter_map(row => Link { change: row.change, other: try other(row) }),
    shares: shares_of(group, share),
  }
}

fn Builder.district_of(self, row: Row, target: Target) -> HolderId? {
  code = try target.district
  @current.get((:district, code)) else fail refusal(row, :unknown_district)
}

// A facility that's renamed stays in its district, or in one that replaces it that day. This
// catches a row that still has a district's old code, after another district has taken it.
fn Builder.check_rename(self, row: Row, before: HolderId, after: HolderId?) {
  district = @holders[before].district else return
  has_stayed = after == district
    or (@holders[district].end is some(end) and end.links.any(link => link.other == after))
  if not has_stayed { fail refusal(row, :moved_by_rename) }
}

fn Builder.add(edit self, take holder: Holder) {
  @current[(holder.level, holder.code)] = @holders.size
  if holder.district is some(district) { @members.get_or_insert(district, []).push(@holders.size) }
  @holders.push(holder)
}

fn grouped(batch: [Row]) -> (Groups, Groups) {
  var by_from = Groups(), by_to = Groups()
  for row in batch {
    if row.from is some(code) { by_from.get_or_insert(code, []).push(row) }
    if row.to is some(target) { by_to.get_or_insert(target.code, []).push(row) }
  }

  (by_from, by_to)
}

// Returns the holders whose codes were freed.
fn Builder.free_codes(edit self, level: Level, by_from: Groups) -> Ended {
  var ended = Ended()
  for code, exits in by_from {
    ended[code] = @current.swap_remove((level, code)) else fail refusal(exits[0], :not_in_use)
    check_exits(exits)
  }

  ended
}

fn Builder.new_holder(self, entries: [Row], ended: Ended) -> Holder {
  check_entries(entries)
  row = entries[0]
  target = row.to else panic("these rows were grouped by their to")
  district = @district_of(row, target)
  start = boundary(entries, entry => entry.back_share, entry => ended.get(try entry.from))
  if row.change is :rename { @check_rename(row, start.links[0].other, district) }
  Holder { level: row.level, code: target.code, name: target.name, district, start }
}

fn Builder.take_codes(edit self, level: Level, by_to: Groups, ended: Ended) {
  for code, entries in by_to {
    if @current.has((level, code)) { fail refusal(entries[0], :code_taken) }
    @add(@new_holder(entries, ended))
  }
}

fn Builder.new_end(self, exits: [Row]) -> Boundary {
  boundary(exits, row => row.share, row => @current.get((row.level, try row.to?.code)))
}

fn Builder.end_holders(edit self, by_from: Groups, ended: Ended) {
  for code, id in ended {
    exits = by_from.get(code) else panic("only a code in from was ended")
    @holders[id].end = @new_end(exits)
  }
}

// Applies all the rows of one date and level. Every old code is freed before any new one is taken.
fn Builder.apply(edit self, level: Level, batch: [Row]) -> Ended {
  (by_from, by_to) = grouped(batch)
  ended = @free_codes(level, by_from)
  @take_codes(level, by_to, ended)
  @end_holders(by_from, ended)
  ended
}

// Where a district's facilities go if no row moves them: to its only successor, or to the part of
// it that keeps its code.
fn Builder.heir(self, district: HolderId) -> HolderId? {
  holder = @holders[district]
  links = (try holder.end).links
  if links.size == 1 { return links[0].other }
  links.first_where(link => @holders[link.other].code == holder.code)?.other
}

// Returns a row for each facility that's still in `district`, which `cause` has just ended.
fn Builder.rows_to_follow(self, district: HolderId, cause: Row) -> List<Row> {
  var implied = List<Row>()
  for id in @members.get(district) else [] {
    facility = @holders[id]
    if facility.end is not none { continue }
    heir = @heir(district) else fail InvalidRow {
      line: cause.line,
      problem: :stranded_facility,
      facility: facility.code,
    }

    implied.push(Row {
      line: cause.line,
      date: cause.date,
      level: :facility,
      change: :district_change,
      from: facility.code,
      to: Target { code: facility.code, name: facility.name, district: @holders[heir].code },
      share: none,
      back_share: none,
    })
  }

  implied
}

// Districts come first, since facilities refer to them. A facility with no row of its own then
// follows its district.
fn Builder.apply_day(edit self, day: [Row]) {
  district_rows = day.filter(row => row.level is :district)
  var ended = @apply(:district, district_rows)
  _ = @apply(:facility, day.filter(row => row.level is :facility))
  for row in district_rows {
    district = ended.swap_remove(row.from else continue) else continue
    _ = @apply(:facility, @rows_to_follow(district, row))
  }
}

pub fn from_csv(text: Str) -> History {
  var builder = Builder {}

  // This puts each holder's links in order of their codes, which settles ties in rounding.
  sorted = rows.parse(text).sorted_by(row => (row.date, row.from else "", row.to?.code else ""))
  for day in sorted.chunks_by(row => row.date) { builder.apply_day(day) }
  History(builder.holders)
}
