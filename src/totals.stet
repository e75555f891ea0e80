// Translates all the rows of a report together.
import json { Json }
import time { Date }
import ./closed { ClosedHomes }
import ./districts { Districts }
import ./history { History, HolderId, Level }
import ./pieces { ReportRow }
import ./sources { NoSource, find_source }
import ./translate { Count, Portion, TooManySteps, Translation, amount_at, is_traced }

// A row whose code stood for nobody on its date. `piece` and `row` count from 1.
pub data Rejection is Json { piece: Int, row: Int, code: Text, count: Count, error: NoSource }

pub data Totals {
  total: Count,
  matches: List<Portion>,
  unmatched: List<Portion>,
  unresolved: List<Portion>,
  rejected: List<Rejection>,
  districts: Districts?,  // in a report of facilities
}

// The counts add up to more than a Count can hold.
pub data Overflow {}

pub spec fn sent(pieces: [List<ReportRow>]) -> Int {
  pieces.sum(rows => rows.sum(row => row.count))
}

pub spec fn set_aside(rejected: [Rejection]) -> Int { rejected.sum(each => each.count) }

// Whether `id` held the code of `row`, at this level and on the row's own date.
spec fn starts_from(history: History, level: Level, row: ReportRow, id: HolderId) -> Bool {
  history.holders.get(id) is some(holder)
    and holder.level == level
    and holder.code == row.code
    and holder.is_in_use(row.date)
}

spec fn due_to(history: History, level: Level, rows: [ReportRow], id: HolderId) -> Int {
  rows.sum(row => if starts_from(history, level, row, id) { row.count } else { 0 })
}

// Whether `rejection` shows a row of the report, and says truly why nobody held its code.
spec fn is_fair(
  history: History,
  level: Level,
  pieces: [List<ReportRow>],
  rejection: Rejection,
) -> Bool {
  pieces.get(rejection.piece - 1) is some(rows)
    and rows.get(rejection.row - 1) is some(row)
    and rejection.code == row.code
    and rejection.count == row.count
    and (every id: HolderId { not starts_from(history, level, row, id) })
    and rejection.error
      == if any holder in history.holders { holder.code == row.code } {
        NoSource.not_in_use
      } else {
        NoSource.unknown_code
      }
}

fn total_of(pieces: [List<ReportRow>]) -> Count {
  claim if sent(pieces) <= Int.max_value() {
    succeeds and result == sent(pieces)
  } else {
    fails Overflow(_)
  }

  var total: Count = 0
  for i, rows in pieces {
    invariant total == sent(pieces[..i])

    for j, row in rows {
      invariant total == sent(pieces[..i]) + rows[..j].sum(each => each.count)

      total = total.checked_add(row.count) else fail Overflow {}
    }
  }

  total
}

// Each row is either a source or rejected.
data Intake { sources: List<Portion> = [], rejected: List<Rejection> = [] }

fn intake_of(history: History, level: Level, pieces: [List<ReportRow>]) -> Intake {
  claim translate.total(result.sources) + set_aside(result.rejected) == sent(pieces)
  claim every id: HolderId {
    amount_at(id, result.sources) == pieces.sum(rows => due_to(history, level, rows, id))
  }

  claim every source in result.sources { not source.is_partial }
  claim every rejection in result.rejected { is_fair(history, level, pieces, rejection) }

  var intake = Intake {}
  for i, rows in pieces {
    invariant translate.total(intake.sources) + set_aside(intake.rejected) == sent(pieces[..i])
    invariant every id: HolderId {
      amount_at(id, intake.sources) == pieces[..i].sum(each => due_to(history, level, each, id))
    }

    for j, row in rows {
      invariant translate.total(intake.sources) + set_aside(intake.rejected)
        == sent(pieces[..i]) + rows[..j].sum(each => each.count)
      invariant every id: HolderId {
        amount_at(id, intake.sources)
          == pieces[..i].sum(each => due_to(history, level, each, id))
            + due_to(history, level, rows[..j], id)
      }

      holder = find_source(history, row.code, level, row.date) catch error {
        rejection = Rejection { piece: i + 1, row: j + 1, code: row.code, count: row.count, error }
        prove is_fair(history, level, pieces, rejection)
        intake.rejected.push(rejection)
        continue
      }

      intake.sources.push(Portion { holder, count: row.count, is_partial: false })
    }
  }

  intake
}

// Sorts by code, and then by the date that an answer shows.
fn in_order(history: History, target: Date, portions: [Portion]) -> List<Portion> {
  claim is_permutation(result, portions)

  portions.sorted_by(portion => {
    holder = history.holders[portion.holder]
    (holder.code[..], holder.boundary_toward(target)?.date else target)
  })
}

fn by_district(
  history: History,
  found: Translation,
  target: Date,
  include_closed: Bool,
) -> Districts {
  proved require is_traced(found)

  // An unmatched facility is only counted on request, and then just where it belongs.
  claim every each in found.unmatched {
    every district: HolderId {
      (result.counted_in.get(each.holder) == district)
        == (include_closed and closed.belongs_in(history, target, each.holder, district))
    }
  }

  // A sum that isn't partial leaves out no closed facility that could lie in its district.
  claim every each in found.unmatched {
    every sum in result.sums {
      if include_closed and closed.could_lie_in(history, target, each.holder, sum.holder) {
        sum.is_partial or result.counted_in.get(each.holder) == sum.holder
      }
    }
  }

  closed_homes = if include_closed {
    closed.closed_homes_of(history, target, found.unmatched)
  } else {
    ClosedHomes {}
  }

  districts.districts_of(history, found, closed_homes)
}

pub fn totals_of(
  history: History,
  level: Level,
  pieces: [List<ReportRow>],
  target: Date,
  include_closed: Bool = false,
) -> Totals {
  claim fails == (sent(pieces) > Int.max_value())
  claim if succeeds {
    result.total == sent(pieces)
      and translate.total(result.matches)
          + translate.total(result.unmatched)
          + translate.total(result.unresolved)
          + set_aside(result.rejected)
        == result.total
  }

  claim if succeeds {
    every portion in result.matches { history.holders[portion.holder].is_in_use(target) }
  }

  // It has all that was found from the rows' holders, and nothing else.
  claim if succeeds {
    intake = intake_of(history, level, pieces)
    result.rejected == intake.rejected
      and translate.translate_all(history, intake.sources, target, none) returns whole
      and is_permutation(result.matches, whole.matches)
      and is_permutation(result.unmatched, whole.unmatched)
      and is_permutation(result.unresolved, whole.unresolved)
      and if result.districts is some(shown) {
        level is :facility
          and shown.counted_in == by_district(history, whole, target, include_closed).counted_in
          and is_permutation(shown.sums, by_district(history, whole, target, include_closed).sums)
      } else {
        level is :district
      }
  }

  total = total_of(pieces)
  Intake { sources, rejected } = intake_of(history, level, pieces)
  found = translate.translate_all(history, sources, target, none) catch TooManySteps(_) {
    panic("there's no limit on steps")
  }

  added_up = if level is :facility {
    some(by_district(history, found, target, include_closed))
  } else {
    none
  }

  Totals {
    total,
    matches: in_order(history, target, found.matches),
    unmatched: in_order(history, target, found.unmatched),
    unresolved: in_order(history, target, found.unresolved),
    rejected,
    districts: added_up.map(each => Districts {
      ..each,
      sums: in_order(history, target, each.sums),
    }),
  }
}
