// Compares the server with the plain model, on generated histories.
import json
import time { Date }
import ./client { send }
import ./code_protocol { CodeReply }
import ./fixtures { history_of }
import ./history { History, Level }
import ./model { Line, Year, codes_of, date_of, rows_of }
import ./plans { Pick, Plan, codes, slips_in, years_of }
import ./protocol { Denial }
import ./refusals { Refusal }
import ./reports { Reports, Store }
import ./requests { CodeRequest }
import ./rows { InvalidRow }

with Reports = Store()

fn modeled(years: [Year], request: CodeRequest) -> Text {
  answer = model.answer_to(years, request) catch why {
    refusal = Refusal(request.id, :no_source(why))
    expect refusal.id == request.id and refusal.error.name == why.name and refusal.missing is none
    return json.encode(Denial.refused(refusal))
  }

  reply: CodeReply = if answer.unresolved.is_empty() {
    :resolved(answer)
  } else {
    :unresolved(answer)
  }

  json.encode(reply)
}

fn expect_modeled(history: History, years: [Year], request: CodeRequest) {
  expect send(json.encode(request), history) == modeled(years, request)
}

fn eve_of(year: Int) -> Date { date_of(year).plus_days(-1) else panic("it's a recent year") }

test "every code, between every two years, gets the model's whole reply" (
  plans: [Plan; 4],
  count: u8,
  is_on_eve: Bool,
) {
  years = years_of(plans)
  history = history_of(rows_of(years.map(year => year.lines)))

  // Each year is asked about on its first day or its last, and so is the time before the first.
  var dates: List<Date> = [eve_of(0)]
  for number in 0..years.size {
    dates.push(if is_on_eve { eve_of(number + 1) } else { date_of(number) })
  }

  for date in dates {
    for code in codes {
      bare = CodeRequest {
        id: 1,
        code,
        level: none,
        date,
        target_date: dates[3],
        count: none,
        token: none,
      }

      expect_modeled(history, years, bare)
      for level in Level.all {
        for target_date in dates {
          expect_modeled(history, years, CodeRequest {
            ..bare,
            level,
            target_date,
            count: Int(count),
          })
        }
      }
    }
  }
}

// Tries `lines` as the last year, so that no later row can be what gets the history refused.
fn expect_refused_or_modeled(first: Year, second: Year, lines: [Line]) {
  is_valid = model.is_valid(second.world, lines)
  history = history_of(rows_of([first.lines, second.lines, lines])) catch InvalidRow(e) {
    expect not is_valid

    // These rows come first in the file, just below its header.
    expect 2 <= e.line < 2 + lines.size
    return
  }

  expect is_valid
  years = [first, second, model.after(second.world, lines)]
  for code in codes {
    for level in Level.all {
      forward = CodeRequest {
        id: none,
        code,
        level,
        date: date_of(1),
        target_date: date_of(2),
        count: 10,
        token: none,
      }

      expect_modeled(history, years, forward)
      expect_modeled(history, years, CodeRequest {
        ..forward,
        date: date_of(2),
        target_date: date_of(1),
      })
    }
  }
}

test "a history with a slip is refused if the model refuses it, and otherwise served as it says" (
  plans: [Plan; 2],
  places: [(u8, Pick); 3],
) {
  [first, second, last] = years_of(plans)[..] else panic("each plan makes a year")
  if last.lines.is_empty() { return }
  for (at, pick) in places {
    for lines in slips_in(last.lines, at % last.lines.size, pick) {
      expect_refused_or_modeled(first, second, lines)
    }
  }
}

test "a facility with no row in a reform goes where the model says, or the history is refused" (
  plans: [Plan; 2],
) {
  [first, second, last] = years_of(plans)[..] else panic("each plan makes a year")
  reform = last.lines.filter(line => line.level is :district)
  for code in codes_of(second.world, :facility) {
    // The others are closed, so that only this one can get the history refused.
    others = codes_of(second.world, :facility).filter(other => other != code)
    closings = others.map(other => Line { level: :facility, change: :close, from: other })
    expect_refused_or_modeled(first, second, reform + closings)
  }
}
