// Compares the server's replies with a plain model, on generated histories. The model has no
// holders or links: it moves counts between codes, a year at a time, and does its own rounding.
import json
import ./fixtures { history_of }
import ./history { History }
import ./protocol { Part, Reply }

// With so few codes, they're reused all the time.
type Code = Int where 0 <= it <= 4
type Weight = Int where 0 <= it <= 9
data Move { from: Code, to: Code, share: Weight, back_share: Weight }

// What's tried in one year. `realize` drops or completes whatever wouldn't be valid.
data Plan {
  closings: List<Code>,
  moves: List<Move>,
  openings: List<Code>,
  lacks_shares: Code,  // the code whose split or merger has no shares
  renames_district: Bool,
}

data Edge { from: Int?, to: Int?, share: Int? = none, back_share: Int? = none }

// `names` has the codes that are in use after the year's edges.
data Year { edges: List<Edge>, names: Map<Int, Text>, district: Text }

fn valid_moves(plan: Plan, in_use: Map<Int, Text>) -> List<Move> {
  var moves = List<Move>()
  for move in plan.moves {
    is_new = not moves.any(other => other.from == move.from and other.to == move.to)
    if in_use.has(move.from) and is_new { moves.push(move) }
  }

  for move in copy moves {
    if in_use.has(move.to) and not moves.any(other => other.from == move.to) {
      moves.push(Move { from: move.to, to: move.to, share: 1, back_share: 1 })
    }
  }

  moves
}

fn realize(plan: Plan, before: Year, number: Int) -> Year {
  var names = before.names, edges = List<Edge>()
  for code in plan.closings.first_items(1) {
    if names.swap_remove(code) is not none { edges.push(Edge { from: code, to: none }) }
  }

  moves = valid_moves(plan, names)
  for move in moves {
    exits = moves.filter(other => other.from == move.from)
    entries = moves.filter(other => other.to == move.to)
    var edge = Edge { from: move.from, to: move.to }
    if exits.size > 1 and exits.any(other => other.share > 0) { edge.share = move.share }
    if entries.size > 1 and entries.any(other => other.back_share > 0) {
      edge.back_share = move.back_share
    }

    if move.from == plan.lacks_shares { edge.share = none }
    if move.to == plan.lacks_shares { edge.back_share = none }
    edges.push(edge)
    names.swap_remove(move.from)
  }

  for move in moves { names[move.to] = "F{move.to} of {number}" }
  for code in plan.openings {
    if not names.has(code) {
      edges.push(Edge { from: none, to: code })
      names[code] = "F{code} of {number}"
    }
  }

  Year { edges, names, district: if plan.renames_district { "D{number}" } else { before.district } }
}

fn years_of(plans: [Plan]) -> List<Year> {
  var years: List<Year> = [
    Year {
      edges: List.filled_by(4, code => Edge { from: none, to: code }),
      names: Map.of(List.filled_by(4, code => code), code => (code, "F{code} of 0")),
      district: "D0",
    },
  ]
  for plan in plans { years.push(realize(plan, years[years.size - 1], years.size)) }
  years
}

fn date_of(year: Int) -> Text { "{2000 + year}-07-01" }
fn cell(number: Int?) -> Text { number.map(n => "{n}") else "" }

fn change_of(edge: Edge, edges: [Edge]) -> Str {
  if edge.from is none { return "open" }
  if edge.to is none { return "close" }
  if edges.count(other => other.from == edge.from) > 1 { return "split" }
  if edges.count(other => other.to == edge.to) > 1 { "merge" } else { "rename" }
}

// The latest rows come first, since their order shouldn't matter.
fn rows_of(years: [Year]) -> Text {
  var rows: List<Text> = ["{date_of(0)},district,open,,D0,District"]
  for number, year in years {
    if number > 0 and years[number - 1].district != year.district {
      rows.push(
        "{date_of(number)},district,rename,{years[number - 1].district},{year.district},District"
      )
    }

    for edge in year.edges {
      target = edge.to.map(code => "{code},F{code} of {number},{year.district}") else ",,"
      rows.push(
        "{date_of(number)},facility,{change_of(edge, year.edges)},{cell(edge.from)},"
          + "{target},{cell(edge.share)},{cell(edge.back_share)}"
      )
    }
  }

  rows.reversed().join("\n")
}

// Hands out one at a time, each to whoever is furthest below their exact share.
fn apportion(count: Int, weights: [Int]) -> List<Int> {
  var parts = weights.map(_ => 0)
  for _ in 0..count {
    var neediest = 0
    shortfalls = List.filled_by(weights.size, i => count * weights[i] - parts[i] * weights.sum())
    for i, shortfall in shortfalls {
      if shortfall > shortfalls[neediest] { neediest = i }
    }

    parts[neediest] += 1
  }

  parts
}

data Held { count: Int, is_partial: Bool }

fn line(list: Str, code: Int, year: Year, held: Held) -> Text {
  name = year.names.get(code) else panic("a count is only at a code that's in use")
  "{list}: {code}, {name}, {year.district}, {if held.is_partial { "at least " } else { "" }}{held.count}"
}

fn modeled(years: [Year], source: Int, start: Int, target: Int, count: Int) -> List<Text> {
  var lines = List<Text>(), at = start
  var counts = Map.of_pairs([(source, Held { count, is_partial: false })])
  while at != target {
    edges = if at < target {
      years[at + 1].edges
    } else {
      years[at].edges.map(edge => Edge { from: edge.to, to: edge.from, share: edge.back_share })
    }

    var next = Map<Int, Held>()
    for code, held in counts {
      var exits = edges.filter(edge => edge.from == code).sorted_by(edge => cell(edge.to))
      if exits.is_empty() { exits.push(Edge { from: code, to: code }) }
      is_unresolved = exits.size > 1 and exits[0].share is none
      if is_unresolved { lines.push(line("unresolved", code, years[at], held)) }
      parts =
        apportion(if is_unresolved { 0 } else { held.count }, exits.map(edge => edge.share else 1))
      for i, edge in exits {
        if edge.to is some(to) {
          edit sum = next.get_or_insert(to, Held { count: 0, is_partial: false })
          sum.count += parts[i]
          if held.is_partial or is_unresolved { sum.is_partial = true }
        } else {
          lines.push(line("unmatched", code, years[at], held))
        }
      }
    }

    counts = next
    at += (target - at).sign()
  }

  for code, held in counts { lines.push(line("match", code, years[target], held)) }
  lines.sorted()
}

fn line_of_part(list: Str, part: Part) -> Text {
  place = part.place.value
  amount = part.amount.value
  shown = "{cell(amount.count)}{amount.at_least.map(n => "at least {n}") else ""}"
  "{list}: {place.code}, {place.name}, {place.district else ""}, {shown}"
}

// Returns none if the request is refused.
fn served(history: History, code: Int, start: Int, target: Int, count: Int) -> List<Text>? {
  request = json.object()
    .put("code", "{code}")
    .put("date", date_of(start))
    .put("target_date", date_of(target))
    .put("count", count)
    .finish()
  reply = json.decode<Reply>(protocol.respond(history, request))
  answer = match reply {
    :resolved(found) | :unresolved(found) => found
    :refused(_) => return none
    :token_needed(_) => panic("respond never asks for a token")
  }

  expect (reply is :resolved(_)) == answer.unresolved.is_empty()
  lines = answer.matches.map(part => line_of_part("match", part))
    + answer.unmatched.map(part => line_of_part("unmatched", part))
    + answer.unresolved.map(part => line_of_part("unresolved", part))
  lines.sorted()
}

test "every code, between every two dates, is translated as in the model" (
  plans: [Plan; 4],
  count: u8,
) {
  years = years_of(plans)
  history = history_of(rows_of(years))
  for start, year in years {
    for code in 0..=4 {
      for target in 0..years.size {
        expected = if year.names.has(code) {
          some(modeled(years, code, start, target, count))
        } else {
          none
        }

        expect served(history, code, start, target, count) == expected
      }
    }
  }
}
