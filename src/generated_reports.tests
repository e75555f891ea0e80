// Tries generated reports on generated histories.
import json
import time { Date }
import ./client { page_in, send }
import ./fixtures { history_of }
import ./history { History, Level }
import ./model { Line, Year, codes_of, date_of, rows_of }
import ./pages { Lists }
import ./parts { Part }
import ./pieces { ReportRow }
import ./plans { Pick, Plan, codes, years_of }
import ./report_model
import ./reports { Reports, Store }
import ./requests { PieceRequest, TotalsRequest }

with Reports = Store()

type YearNumber = Int where -1 <= it <= 4
type SmallCount = Int where 0 <= it <= 20
data Draft { code: Pick, year: YearNumber, count: SmallCount }

fn row_of(draft: Draft) -> ReportRow {
  ReportRow { code: codes[draft.code], date: date_of(draft.year), count: draft.count }
}

fn send_piece(history: History, name: Str, level: Level, pieces: [List<ReportRow>], at: Int) {
  request = PieceRequest {
    id: none,
    report: name,
    level,
    piece: at + 1,
    pieces: pieces.size,
    rows: pieces[at],
    token: none,
  }

  expect send(json.encode(request), history).starts_with(`{"status":"stored"`)
}

fn ask(history: History, name: Str, target_date: Date, include_closed: Bool) -> Text {
  request = TotalsRequest {
    id: none,
    report: name,
    target_date,
    page: 1,
    include_closed: if include_closed { true } else { none },
    token: none,
  }

  send(json.encode(request), history)
}

// A row for each code that's in use at `level` in `year`.
fn full_year(years: [Year], level: Level, year: Int, count: Int) -> List<ReportRow> {
  codes_of(years[year].world, level).map(code => ReportRow { code, date: date_of(year), count })
}

test "a report gets the model's whole reply, however its pieces are repeated and ordered" (
  plans: [Plan; 4],
  drafts: [Draft; 8],
  count: SmallCount,
  sent_first: List<u8>,
) {
  years = years_of(plans)
  history = history_of(rows_of(years.map(year => year.lines)))
  for level in Level.all {
    pieces = [
      drafts[..5].map(row_of),
      full_year(years, level, count % 5, count),
      drafts[5..].map(row_of),
    ]
    for at in sent_first.first_items(5) { send_piece(history, level.name, level, pieces, at % 3) }
    for at in reverse 0..3 { send_piece(history, level.name, level, pieces, at) }
    for year in -1..years.size {
      for include_closed in [false, true] {
        expect ask(history, level.name, date_of(year), include_closed) == json.encode(
          report_model.answer_to(years, level, pieces, date_of(year), include_closed)
        )
      }
    }
  }
}

// Gives shares to each split and merger that has none. One of each has at least 1.
fn with_shares(lines: [Line], weights: [u8; 7]) -> List<Line> {
  List.filled_by(lines.size, i => {
    var line = copy lines[i]
    weight = Int(weights[i % 7] % 4)
    peers = lines.filter(other => other.level == line.level)
    exits = peers.filter(other => line.from is not none and other.from == line.from)
    entries = peers.filter(other => line.to is not none and other.to == line.to)
    if exits.size > 1 and line.share is none {
      line.share = if exits[weights[0] % exits.size] == lines[i] { weight + 1 } else { weight }
    }

    if entries.size > 1 and line.back_share is none {
      line.back_share = if entries[weights[1] % entries.size] == lines[i] {
        weight + 1
      } else {
        weight
      }
    }

    line
  })
}

fn lists_in(reply: Str) -> Lists { page_in(reply).lists.value }

fn districts_in(reply: Str) -> List<Part> {
  lists_in(reply).districts else panic("it's a report of facilities")
}

test "a district's count stays the same whatever shares are recorded later" (
  plans: [Plan; 4],
  counts: [SmallCount; 5],
  weights: [u8; 7],
  is_still_unshared: [Bool; 5],
) {
  years = years_of(plans)
  before = history_of(rows_of(years.map(year => year.lines)))
  all_shared = history_of(rows_of(years.map(year => with_shares(year.lines, weights))))
  some_shared = history_of(rows_of(List.filled_by(years.size, i => {
    if is_still_unshared[i] { years[i].lines } else { with_shares(years[i].lines, weights) }
  })))

  pieces = List.filled_by(years.size, year => full_year(years, :facility, year, counts[year]))
  for at in 0..pieces.size { send_piece(before, "a", :facility, pieces, at) }
  for year in 0..years.size {
    for include_closed in [false, true] {
      known = districts_in(ask(before, "a", date_of(year), include_closed))
        .filter(sum => sum.amount.value.count is not none)
      resolved = ask(all_shared, "a", date_of(year), include_closed)
      expect resolved.starts_with(`{"status":"resolved"`)
      for reply in [resolved, ask(some_shared, "a", date_of(year), include_closed)] {
        for sum in known { expect districts_in(reply).has(sum) }
      }
    }
  }
}

fn amount_in(part: Part) -> Int {
  part.amount.value.count else part.amount.value.at_least else panic("it has an amount")
}

// This checks a reply against itself, as an analyst would, and doesn't use the model.
test "with closed facilities, each code in districts has just the amounts that name it" (
  plans: [Plan; 4],
  counts: [SmallCount; 5],
) {
  years = years_of(plans)
  history = history_of(rows_of(years.map(year => year.lines)))
  pieces = List.filled_by(years.size, year => full_year(years, :facility, year, counts[year]))
  for at in 0..pieces.size { send_piece(history, "a", :facility, pieces, at) }
  for year in 0..years.size {
    reply = ask(history, "a", date_of(year), include_closed: true)
    lists = lists_in(reply)
    var due = Map<Text, Int>()
    for part in lists.matches + lists.unmatched + lists.unresolved {
      code = if part.reason is none { part.place.value.district } else { part.counted_in }
      due.get_or_insert(code else continue, 0) += amount_in(part)
    }

    expect districts_in(reply).map(sum => (sum.place.value.code, amount_in(sum)))
      == due.keys().sorted().map(code => (code, due[code]))
    for code, _ in due { expect years[year].world.has((:district, code)) }

    without = lists_in(ask(history, "a", date_of(year), include_closed: false))
    expect lists.matches == without.matches
    expect lists.unmatched.map(part => Part { ..part, counted_in: none }) == without.unmatched
  }
}
