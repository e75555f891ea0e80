// A plain model of a report's totals. Like model.tests, it moves counts between codes a year at a
// time. It tries every chain from an unresolved split, one by one.
import format { Flat }
import time { Date }
import ./history { Level }
import ./model {
  Line, Stock, Year, apportion, date_of, heir, level_of, place_of, successors, world_in, year_on,
}
import ./pages { Lists }
import ./parts { Amount, Obstacle, Part }
import ./pieces { ReportRow }
import ./report_protocol { Page, ReportReply }
import ./totals { Rejection }

type Counts = Map<Text, Stock>

fn add(edit counts: Counts, code: Str, count: Int, is_partial: Bool) {
  edit stock = counts.get_or_insert(code, Stock {})
  stock.count += count
  if is_partial { stock.is_partial = true }
}

// `target` is the number of a year.
data Journey { years: List<Year>, level: Level, target: Int, include_closed: Bool }

fn Journey.next(self, year: Int) -> Int { year + (@target - year).sign() }

// The lines that take `code` from `year` to the next one toward the target, turned that way.
fn Journey.exits(self, year: Int, code: Str) -> List<Line> {
  crossed = @years[max(year, @next(year))]
  (crossed.lines + crossed.implied)
    .map(line => if year < @target {
      line
    } else {
      Line { ..line, from: line.to, to: line.from, share: line.back_share }
    })
    .filter(line => line.level == @level and line.from == code)
    .sorted_by(line => line.to else "")
}

// Each district that `code` could lie in, if it closed after `year`, or none for one that's closed.
fn Journey.places_of_closed(self, year: Int, code: Str) -> List<Text?> {
  if not @include_closed or year > @target { return [none] }

  var places: List<Text?> = [place_of(@years[year].world, @level, code).district]
  for next in year + 1..=@target {
    lines = @years[next].lines
    for place in replace(edit places, []) {
      if place is some(district) and not successors(district, lines).is_empty() {
        only = heir(district, @years[next - 1].world, lines)
        for part in successors(district, lines) { places.push_unique(only else part) }
      } else {
        places.push_unique(none)
      }
    }
  }

  places
}

// The district that counts `code`, which has no successor after `year`, if any does.
fn Journey.district_of_closed(self, year: Int, code: Str) -> Text? {
  [only] = @places_of_closed(year, code)[..] else return none
  only
}

// The district where each chain from `code` ends, or none for one that ends outside all of them.
fn Journey.ends(self, year: Int, code: Str) -> List<Text?> {
  if year == @target {
    return [place_of(world_in(@years, year), @level, code).district]
  }

  exits = @exits(year, code)
  if exits.is_empty() { return @ends(@next(year), code) }

  var found = List<Text?>()
  for line in exits {
    if line.to is some(to) {
      found.append(@ends(@next(year), to))
    } else {
      found.push(@district_of_closed(year, code))
    }
  }

  found
}

fn Journey.part(self, year: Int, level: Level, code: Str, stock: Stock) -> Part {
  amount = if stock.is_partial {
    Amount { count: none, at_least: stock.count }
  } else {
    Amount { count: stock.count, at_least: none }
  }

  Part {
    place: Flat { value: place_of(world_in(@years, year), level, code) },
    reason: none,
    date: none,
    amount: Flat { value: amount },
  }
}

data Tally {
  by_year: Map<Int, Counts> = Map(),
  districts: Counts = Map(),
  doubted: List<Text?> = [],  // where the closed facilities that are in no sum could lie
  unmatched: List<Part> = [],
  unresolved: List<Part> = [],
}

// Returns the district that the amount is counted in, if any.
fn Tally.hold_up(edit self, ends: [Text?], count: Int) -> Text? {
  if ends[0] is some(only) and ends.all(end => end == only) {
    add(edit @districts, only, count, false)
    return only
  }

  for end in ends { add(edit @districts, end else continue, 0, true) }
  none
}

// Moves all that's in `year` one year toward the target.
fn Tally.cross(edit self, journey: Journey, year: Int) {
  var next = @by_year.swap_remove(journey.next(year)) else Counts()
  for code, stock in @by_year.swap_remove(year) else Counts() {
    exits = journey.exits(year, code)
    if exits.is_empty() {
      add(edit next, code, stock.count, stock.is_partial)
      continue
    }

    stopped = Part {
      ..journey.part(year, journey.level, code, stock),
      date: date_of(max(year, journey.next(year))),
    }

    is_unresolved = exits.size > 1 and exits[0].share is none
    if is_unresolved {
      counted_in = @hold_up(journey.ends(year, code), stock.count)
      @unresolved.push(Part { ..stopped, reason: :no_shares, counted_in })
    }

    parts =
      apportion(if is_unresolved { 0 } else { stock.count }, exits.map(line => line.share else 1))
    for i, line in exits {
      if line.to is some(to) {
        add(edit next, to, parts[i], stock.is_partial or is_unresolved)
      } else {
        reason: Obstacle = if year < journey.target { :closed } else { :not_yet_open }
        counted_in = journey.district_of_closed(year, code)
        if counted_in is some(district) {
          add(edit @districts, district, stock.count, false)
        } else {
          @doubted.append(journey.places_of_closed(year, code))
        }

        @unmatched.push(Part { ..stopped, reason, counted_in })
      }
    }
  }

  @by_year[journey.next(year)] = next
}

fn in_order(parts: [Part]) -> List<Part> {
  parts.sorted_by(part => "{part.place.value.code} {part.date.map(date => "{date}") else ""}")
}

// The answer, if it fits on one page.
pub fn answer_to(
  years: [Year],
  level: Level,
  pieces: [List<ReportRow>],
  target_date: Date,
  include_closed: Bool,
) -> ReportReply {
  journey = Journey { years, level, target: year_on(years, target_date), include_closed }
  var tally = Tally {}, rejected = List<Rejection>(), total = 0
  for i, rows in pieces {
    for j, row in rows {
      total += row.count
      _ = level_of(years, row.code, level, row.date) catch error {
        rejected.push(Rejection {
          piece: i + 1,
          row: j + 1,
          code: row.code,
          count: row.count,
          error,
        })

        continue
      }

      add(
        edit tally.by_year.get_or_insert(year_on(years, row.date), Counts()),
        row.code,
        row.count,
        false,
      )
    }
  }

  for year in 0..journey.target { tally.cross(journey, year) }
  for year in reverse journey.target + 1..years.size { tally.cross(journey, year) }

  var matches = List<Part>()
  for code, stock in copy tally.by_year.get(journey.target) else Counts() {
    part = journey.part(journey.target, level, code, stock)
    matches.push(part)
    add(edit tally.districts, part.place.value.district else continue, stock.count, false)
  }

  for code, edit stock in tally.districts {
    if tally.doubted.has(code) { stock.is_partial = true }
  }

  sums = tally.districts.map((code, stock) => journey.part(journey.target, :district, code, stock))
  lists = Lists {
    matches: in_order(matches),
    unmatched: in_order(tally.unmatched),
    unresolved: in_order(tally.unresolved),
    rejected,
    districts: if level is :facility { some(in_order(sums)) } else { none },
  }

  page = Page { id: none, page: 1, pages: 1, level, total, lists: Flat { value: lists } }
  if tally.unresolved.is_empty() and rejected.is_empty() {
    :resolved(page)
  } else {
    :unresolved(page)
  }
}
