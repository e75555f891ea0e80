// How both kinds of answer show a part of a count: its place, its amount, and why it has no match.
import format { Flat }
import json { Json }
import time { Date }
import ./history { Boundary, History, HolderId }
import ./translate { Count, Portion }

pub data Place is Json { code: Text, name: Text, district: Text?, district_name: Text? }

// Beyond an unresolved split there's `at_least` and no `count`, so that a tool can't take what's
// known for the whole. Neither is given if the request had no count.
pub data Amount is Json { count: Count?, at_least: Count? }

// Why a part of the count has no match.
pub type Obstacle = closed | not_yet_open | no_shares

// A part of the count, and where it came to rest. `date` is the date of its obstacle. In a report,
// `counted_in` is the code of the district whose sum has this part, though it isn't a match.
pub data Part is Json {
  place: Flat<Place>,
  reason: Obstacle?,
  date: Date?,
  amount: Flat<Amount>,
  counted_in: Text? = none,
}

pub fn place(history: History, id: HolderId) -> Place {
  holder = history.holders[id]
  Place {
    code: holder.code,
    name: holder.name,
    district: holder.district.map(district => history.holders[district].code),
    district_name: holder.district.map(district => history.holders[district].name),
  }
}

pub fn amount_of(portion: Portion) -> Amount {
  if portion.is_partial { return Amount { count: none, at_least: portion.count } }
  Amount { count: portion.count, at_least: none }
}

fn obstacle(boundary: Boundary, target: Date) -> Obstacle {
  if not boundary.links.is_empty() { return :no_shares }
  if boundary.date <= target { :closed } else { :not_yet_open }
}

pub fn part(history: History, target: Date, id: HolderId, value: Amount) -> Part {
  boundary = history.holders[id].boundary_toward(target)
  Part {
    place: Flat { value: place(history, id) },
    reason: boundary.map(next => obstacle(next, target)),
    date: boundary?.date,
    amount: Flat { value },
  }
}

pub spec fn shown(parts: [Part]) -> Int {
  parts.sum(each => (each.amount.value.count else 0) + (each.amount.value.at_least else 0))
}
