// Compares the server with the plain model, on generated histories.
import json
import time { Date }
import ./fixtures { history_of }
import ./history { History, Level }
import ./model { Year, date_of, rows_of }
import ./plans { Plan, codes, years_of }
import ./protocol { Refusal, Reply, Request }

fn modeled(years: [Year], request: Request) -> Reply {
  answer = model.answer_to(years, request) catch error {
    return :refused(Refusal { id: request.id, error, message: error.message })
  }

  if answer.unresolved.is_empty() { :resolved(answer) } else { :unresolved(answer) }
}

fn expect_modeled(history: History, years: [Year], request: Request) {
  expect protocol.respond(history, json.encode(request)) == json.encode(modeled(years, request))
}

fn eve_of(year: Int) -> Date { date_of(year).plus_days(-1) else panic("it's a recent year") }

test "every code, between every two years, gets the model's whole reply" (
  plans: [Plan; 4],
  count: u8,
  is_on_eve: Bool,
) {
  years = years_of(plans)
  history = history_of(rows_of(years.map(year => year.lines)))

  // Each year is asked about on its first day or its last, and so is the time before the first.
  var dates: List<Date> = [eve_of(0)]
  for number in 0..years.size {
    dates.push(if is_on_eve { eve_of(number + 1) } else { date_of(number) })
  }

  for date in dates {
    for code in codes {
      bare = Request {
        id: 1,
        code,
        level: none,
        date,
        target_date: dates[3],
        count: none,
        token: none,
      }

      expect_modeled(history, years, bare)
      for level in Level.all {
        for target_date in dates {
          expect_modeled(history, years, Request { ..bare, level, target_date, count: Int(count) })
        }
      }
    }
  }
}
