// Finds the district of the target date in which each closed facility's amount is counted.
import time { Date }
import ./history { History, Holder, HolderId, heir_in, heir_of }
import ./translate { Portion, is_among }

// The district of each closed facility that has one.
pub type Placings = Map<HolderId, HolderId>

// What each district that's been followed so far has become by the target date, if anything.
type Fates = Map<HolderId, HolderId?>

spec fn days_left(history: History, target: Date, id: HolderId) -> Int {
  if history.holders.get(id) is some(holder) {
    max(time.days_between(holder.start.date, target), 0)
  } else {
    0
  }
}

// Whether a closed facility of the district `id` could lie in `end` on the target date. An `end` of
// none stands for a district's closing.
spec fn could_end_in(history: History, target: Date, id: HolderId, end: HolderId?) -> Bool {
  decreases days_left(history, target, id)

  district = history.holders.get(id) else return false
  change = district.end else return end == id
  if target < change.date { return end == id }
  if change.links.is_empty() { return end is none }
  heir = heir_in(history.holders, district)
  any link in change.links {
    (heir is none or heir == link.other) and could_end_in(history, target, link.other, end)
  }
}

// Whether the unmatched facility `id` has closed by the target date, and could lie in `end` then.
pub spec fn could_lie_in(history: History, target: Date, id: HolderId, end: HolderId?) -> Bool {
  history.holders.get(id) is some(facility)
    and facility.end is some(closing)
    and closing.date <= target
    and facility.district is some(district)
    and could_end_in(history, target, district, end)
}

// The district that `id` has become by the target date, if it has an heir at every change.
spec fn fate_of(history: History, target: Date, id: HolderId) -> HolderId? {
  decreases days_left(history, target, id)
  claim if result is some(at)
      and history.holders.get(id) is some(first)
      and first.start.date <= target {
    history.holders.get(at) is some(last) and last.is_in_use(target)
  }

  district = try history.holders.get(id)
  if district.end is some(end) and end.date <= target {
    fate_of(history, target, try heir_in(history.holders, district))
  } else {
    id
  }
}

// Where the unmatched facility `id` belongs, which is nowhere unless it was closed by `target`.
pub spec fn placing_of(history: History, target: Date, id: HolderId) -> HolderId? {
  // So its code can't stand for another district that day.
  claim if result is some(at) {
    history.holders.get(at) is some(district) and district.is_in_use(target)
  }

  facility = try history.holders.get(id)
  if (try facility.end).date <= target {
    fate_of(history, target, try facility.district)
  } else {
    none
  }
}

spec fn are_true(history: History, target: Date, fates: Fates) -> Bool {
  every id, fate in fates { fate == fate_of(history, target, id) }
}

// Follows `district` to the target date, as a facility with no rows of its own would. `fates` saves
// following a long run of changes again for each facility that closed along it.
fn follow(history: History, target: Date, district: HolderId, edit fates: Fates) -> HolderId? {
  proved require are_true(history, target, fates)
  claim are_true(history, target, fates)
  claim result == fate_of(history, target, district)

  spec goal = fate_of(history, target, district)
  var passed = List<HolderId>(), fate = some(district)
  while fate is some(at) and has_ended(history.holders[at], target) {
    invariant goal == if fate is some(id) { fate_of(history, target, id) } else { none }
    invariant every id in passed { fate_of(history, target, id) == goal }

    if fates.get(at) is some(known) {
      fate = known
      break
    }

    passed.push(at)
    fate = heir_of(history.holders, at)
  }

  for id in passed { fates[id] = fate }
  fate
}

fn has_ended(holder: Holder, date: Date) -> Bool { holder.end is some(end) and end.date <= date }

// Those of `unmatched` that haven't ended by the target date aren't open yet, and are left out.
pub fn placings_of(history: History, target: Date, unmatched: [Portion]) -> Placings {
  claim every id: HolderId {
    result.get(id) == if is_among(id, unmatched) { placing_of(history, target, id) } else { none }
  }

  var placings = Placings(), fates = Fates()
  for at, portion in unmatched {
    invariant every id: HolderId {
      placings.get(id)
        == if is_among(id, unmatched[..at]) { placing_of(history, target, id) } else { none }
    }

    facility = history.holders[portion.holder]
    if not has_ended(facility, target) { continue }
    last_district = facility.district else panic("a facility has a district")
    placings[portion.holder] = follow(history, target, last_district, edit fates) else continue
  }

  placings
}
