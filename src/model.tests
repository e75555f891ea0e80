// A plain model of the server. It has no holders or links: it keeps what each code means in each
// year, moves counts between codes a year at a time, and does its own rounding.
import format { Flat }
import time { Date }
import ./code_protocol { CodeAnswer, Passage }
import ./fixtures { day }
import ./history { Change, Level }
import ./parts { Amount, Obstacle, Part, Place }
import ./requests { CodeRequest }
import ./sources { NoSource }

// A row of the file, without its date.
pub data Line {
  level: Level,
  change: Change,
  from: Text? = none,
  to: Text? = none,
  name: Text? = none,
  district: Text? = none,
  share: Int? = none,
  back_share: Int? = none,
}

pub data Unit { name: Text, district: Text? }
pub type World = Map<(Level, Text), Unit>

// A year's lines all have one date. `implied` has the facilities that follow their district, and
// `world` has the codes that are in use afterward.
pub data Year { lines: List<Line>, implied: List<Line>, world: World }

pub fn date_of(year: Int) -> Date { day("{2000 + year}-07-01") }

fn cell<T: Shown>(value: T?) -> Text { value.map(each => "{each}") else "" }

// The latest rows come first, since their order shouldn't matter.
pub fn rows_of(years: [List<Line>]) -> Text {
  var rows = List<Text>()
  for number, lines in years {
    for line in lines {
      rows.push(
        "{date_of(number)},{line.level},{line.change},{cell(line.from)},{cell(line.to)},"
          + "{cell(line.name)},{cell(line.district)},{cell(line.share)},{cell(line.back_share)}"
      )
    }
  }

  rows.reversed().join("\n")
}

pub fn codes_of(world: World, level: Level) -> List<Text> {
  world.filter_map((key, _) => if key.0 == level { some(key.1) } else { none })
}

pub fn unit_of(world: World, level: Level, code: Text?) -> Unit? { world.get((level, try code)) }

// The codes that a district has after `lines`.
pub fn successors(district: Str, lines: [Line]) -> List<Text> {
  exits = lines.filter(line => line.level is :district and line.from == district)
  if exits.is_empty() { [district] } else { exits.filter_map(line => line.to) }
}

// Where a facility of `district` is after `lines`, if it has none of its own.
pub fn heir(district: Str, before: World, lines: [Line]) -> Text? {
  match successors(district, lines) {
    [only] => only
    several => {
      was = unit_of(before, :district, district)
      now = unit_of(applied(before, lines), :district, district)
      if several.has(district) and now?.name == was?.name { district } else { none }
    }
  }
}

pub fn applied(before: World, lines: [Line]) -> World {
  var world = before
  for line in lines { world.swap_remove((line.level, line.from else continue)) }
  for line in lines {
    world[(line.level, line.to else continue)] = Unit {
      name: line.name else "",
      district: line.district,
    }
  }

  world
}

pub fn after(before: World, lines: [Line]) -> Year {
  var implied = List<Line>()
  for (level, code), unit in before {
    district = unit.district else continue
    if lines.any(line => line.level == level and line.from == code) { continue }
    if lines.any(line => line.level is :district and line.from == district) {
      implied.push(Line {
        level,
        change: :district_change,
        from: code,
        to: code,
        name: unit.name,
        district: heir(district, before, lines),
      })
    }
  }

  Year { lines, implied, world: applied(before, lines + implied) }
}

fn has_its_cells(line: Line) -> Bool {
  has_target = line.change is not :close
  (line.from is none) == (line.change is :open)
    and (line.to is not none) == has_target
    and (line.name is not none) == has_target
    and (line.district is not none) == (has_target and line.level is :facility)
    and line.change is not :district_change
    and (line.change is not :transfer or line.level is :facility)
}

fn are_valid_shares(shares: [Int?]) -> Bool {
  shares.all(share => share is none)
    or (shares.size > 1
      and shares.all(share => share is not none)
      and shares.any(share => share != 0))
}

fn has_valid_from(line: Line, before: World, lines: [Line]) -> Bool {
  code = line.from else return line.share is none
  exits = lines.filter(other => other.level == line.level and other.from == code)
  before.has((line.level, code))
    and (exits.size > 1) == (line.change is :split)
    and exits.count(other => other.to == line.to) == 1
    and are_valid_shares(exits.map(other => other.share))
}

fn has_valid_to(line: Line, before: World, lines: [Line]) -> Bool {
  code = line.to else return line.back_share is none
  entries = lines.filter(other => other.level == line.level and other.to == code)
  is_freed = lines.any(other => other.level == line.level and other.from == code)
  (is_freed or not before.has((line.level, code)))
    and (line.change is :split or (entries.size > 1) == (line.change is :merge))
    and entries.all(other => other.name == line.name and other.district == line.district)
    and are_valid_shares(entries.map(other => other.back_share))
}

fn is_moved_by_rename(line: Line, before: World, lines: [Line]) -> Bool {
  district = unit_of(before, line.level, line.from)?.district else return false
  line.change is :rename and not successors(district, lines).any(code => code == line.district)
}

// Whether `lines` can follow `before`, by the rules in README.md and NOTES.md.
pub fn is_valid(before: World, lines: [Line]) -> Bool {
  world = after(before, lines).world
  lines.all(line => {
    has_its_cells(line)
      and has_valid_from(line, before, lines)
      and has_valid_to(line, before, lines)
      and not is_moved_by_rename(line, before, lines)
  })
    and world.all(
      (key, unit) => key.0 is :district or unit_of(world, :district, unit.district) is not none
    )
}

// Hands out one at a time, each to whoever is furthest below their exact share.
pub fn apportion(count: Int, weights: [Int]) -> List<Int> {
  var parts = weights.map(_ => 0)
  for _ in 0..count {
    var neediest = 0
    shortfalls = List.filled_by(weights.size, i => count * weights[i] - parts[i] * weights.sum())
    for i, shortfall in shortfalls {
      if shortfall > shortfalls[neediest] { neediest = i }
    }

    parts[neediest] += 1
  }

  parts
}

// What has reached a code.
pub data Stock { count: Int = 0, is_partial: Bool = false }

fn amount_of(stock: Stock, request: CodeRequest) -> Flat<Amount> {
  count = request.count.map(_ => stock.count)
  value = if stock.is_partial {
    Amount { count: none, at_least: count }
  } else {
    Amount { count, at_least: none }
  }

  Flat { value }
}

pub fn place_of(world: World, level: Level, code: Str) -> Place {
  unit = unit_of(world, level, code) else panic("a count is only at a code that's in use")
  district_name = unit_of(world, :district, unit.district)?.name
  Place { code, name: unit.name, district: unit.district, district_name }
}

// The number of the last year whose changes hold on `date`, which is -1 before the first.
pub fn year_on(years: [Year], date: Date) -> Int {
  var number = -1
  while number + 1 < years.size and date_of(number + 1) <= date { number += 1 }
  number
}

pub fn world_in(years: [Year], number: Int) -> World { years.get(number)?.world else World() }

pub fn level_of(years: [Year], code: Str, asked: Level?, date: Date) -> Level fails NoSource {
  if not years.any(year => year.lines.any(line => line.to == code)) { fail :unknown_code }
  world = world_in(years, year_on(years, date))
  levels = Level.all.filter(level => (asked else level) == level and world.has((level, code)))
  if levels.size > 1 { fail :ambiguous_code }
  levels.first() else fail :not_in_use
}

pub fn answer_to(years: [Year], request: CodeRequest) -> CodeAnswer fails NoSource {
  level = level_of(years, request.code, request.level, request.date)
  target = year_on(years, request.target_date)
  var at = year_on(years, request.date)
  var answer = CodeAnswer {
    id: request.id,
    level,
    source: place_of(world_in(years, at), level, request.code),
    matches: [],
    unmatched: [],
    unresolved: [],
    changes: [],
  }

  var counts =
    Map.of_pairs([(request.code, Stock { count: request.count else 0, is_partial: false })])
  while at != target {
    next_year = at + (target - at).sign()
    crossed = max(at, next_year)
    date = date_of(crossed)
    lines = (years[crossed].lines + years[crossed].implied).map(line => {
      if at < target {
        line
      } else {
        Line { ..line, from: line.to, to: line.from, share: line.back_share }
      }
    })

    var next = Map<Text, Stock>()
    for code in counts.keys().sorted() {
      stock = counts[code]
      exits = lines
        .filter(line => line.level == level and line.from == code)
        .sorted_by(line => cell(line.to))
      if exits.is_empty() {
        next[code] = stock
        continue
      }

      from = place_of(world_in(years, at), level, code)
      stopped = Part {
        place: Flat { value: from },
        reason: none,
        date,
        amount: amount_of(stock, request),
      }

      is_unresolved = exits.size > 1 and exits[0].share is none
      if is_unresolved {
        answer.unresolved.push(Part { ..stopped, reason: :no_shares })
      }

      parts =
        apportion(if is_unresolved { 0 } else { stock.count }, exits.map(line => line.share else 1))
      for i, line in exits {
        to = line.to else {
          reason: Obstacle = if at < target { :closed } else { :not_yet_open }
          answer.unmatched.push(Part { ..stopped, reason })
          continue
        }

        carried = Stock { count: parts[i], is_partial: stock.is_partial or is_unresolved }
        answer.changes.push(Passage {
          date,
          change: line.change,
          from,
          to: place_of(world_in(years, next_year), level, to),
          share: line.share,
          amount: amount_of(carried, request),
        })

        edit sum = next.get_or_insert(to, Stock { count: 0, is_partial: false })
        sum.count += carried.count
        if carried.is_partial { sum.is_partial = true }
      }
    }

    counts = next
    at = next_year
  }

  answer.matches = counts.keys().sorted().map(code => Part {
    place: Flat { value: place_of(world_in(years, target), level, code) },
    reason: none,
    date: none,
    amount: amount_of(counts[code], request),
  })

  answer
}
