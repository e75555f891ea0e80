// Translates all the rows of a report together.
import json { Json }
import time { Date }
import ./districts { Districts }
import ./history { History, Level }
import ./protocol { Reason, Request }
import ./reports { Row }
import ./translate { Count, Portion, TooManySteps }

// A row whose code stood for nobody on its date. `piece` and `row` count from 1.
pub data Rejection is Json { piece: Int, row: Int, code: Text, count: Count, error: Reason }

pub data Totals {
  total: Count,
  matches: List<Portion>,
  unmatched: List<Portion>,
  unresolved: List<Portion>,
  rejected: List<Rejection>,
  districts: Districts?,  // in a report of facilities
}

// The counts add up to more than a Count can hold.
pub data Overflow {}

fn total_of(pieces: [List<Row>]) -> Count {
  var total = 0
  for rows in pieces {
    for row in rows { total = total.checked_add(row.count) else fail Overflow {} }
  }

  total
}

// The request that would translate `row` by itself.
fn request_for(row: Row, level: Level, target_date: Date) -> Request {
  Request {
    id: none,
    code: row.code,
    level,
    date: row.date,
    target_date,
    count: row.count,
    token: none,
  }
}

// Each row is either a source or rejected.
data Intake { sources: List<Portion> = [], rejected: List<Rejection> = [] }

fn intake_of(history: History, level: Level, pieces: [List<Row>], target: Date) -> Intake {
  var intake = Intake {}
  for i, rows in pieces {
    for j, row in rows {
      holder = protocol.find_source(history, request_for(row, level, target)) catch error {
        intake.rejected.push(Rejection {
          piece: i + 1,
          row: j + 1,
          code: row.code,
          count: row.count,
          error,
        })

        continue
      }

      intake.sources.push(Portion { holder, count: row.count, is_partial: false })
    }
  }

  intake
}

// Sorts by code, and then by the date that an answer shows.
fn in_order(history: History, target: Date, portions: [Portion]) -> List<Portion> {
  portions.sorted_by(portion => {
    holder = history.holders[portion.holder]
    (holder.code[..], holder.boundary_toward(target)?.date else target)
  })
}

pub fn totals_of(history: History, level: Level, pieces: [List<Row>], target: Date) -> Totals {
  total = total_of(pieces)
  Intake { sources, rejected } = intake_of(history, level, pieces, target)
  found = translate.translate_all(history, sources, target, none) catch TooManySteps(_) {
    panic("there's no limit on steps")
  }

  by_district = if level is :facility { some(districts.districts_of(history, found)) } else { none }
  Totals {
    total,
    matches: in_order(history, target, found.matches),
    unmatched: in_order(history, target, found.unmatched),
    unresolved: in_order(history, target, found.unresolved),
    rejected,
    districts: by_district.map(each => Districts {
      ..each,
      sums: in_order(history, target, each.sums),
    }),
  }
}
