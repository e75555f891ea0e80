// Finds the districts of the target date that each closed facility could lie in.
//
// A holder's *home* is the only district of the target date in which its amount can end up. It has
// none if there's any other possible end. Homes are found in three stages, each from the last:
// DistrictHomes and ClosedHomes here, and then FacilityHomes in districts.stet.
part proofs/closed

import time { Date }
import ./history { History, Holder, HolderId, heir_in, heir_of }
import ./translate { Portion, is_among }

// For each district that's been followed so far, the home of any facility that closed in it.
type DistrictHomes = Map<HolderId, HolderId?>

// Where a report's closed facilities lie.
pub data ClosedHomes {
  // the home of each that has one
  counted_in: Map<HolderId, HolderId> = Map(),
  // every district that the others could lie in, on the target date or before it
  doubted: Set<HolderId> = Set(),
}

// Whether a closed facility of the district `id` could pass straight to `part`, by the target date.
spec fn could_pass_to(history: History, target: Date, id: HolderId, part: HolderId) -> Bool {
  history.holders.get(id) is some(district)
    and district.end is some(change)
    and change.date <= target
    and (heir_in(history.holders, district) else part) == part
    and any link in change.links { link.other == part }
}

// Whether a closed facility of the district `id` could lie in `end` on the target date. An `end` of
// none stands for a district's closing.
spec fn could_end_in(history: History, target: Date, id: HolderId, end: HolderId?) -> Bool {
  decreases days_left(history, target, id)
  claim if result
      and end is some(at)
      and history.holders.get(id) is some(first)
      and first.start.date <= target {
    history.holders.get(at) is some(last) and last.is_in_use(target)
  }

  district = history.holders.get(id) else return false
  change = district.end else return end == id
  if target < change.date { return end == id }
  if change.links.is_empty() { return end is none }
  any link in change.links {
    could_pass_to(history, target, id, link.other)
      and could_end_in(history, target, link.other, end)
  }
}

// Whether the unmatched facility `id` has closed by the target date, and could lie in `end` then.
pub spec fn could_lie_in(history: History, target: Date, id: HolderId, end: HolderId?) -> Bool {
  history.holders.get(id) is some(facility)
    and facility.end is some(closing)
    and closing.date <= target
    and facility.district is some(district)
    and could_end_in(history, target, district, end)
}

// Whether the unmatched facility `id` could lie in `district`, and nowhere else.
pub spec fn belongs_in(history: History, target: Date, id: HolderId, district: HolderId) -> Bool {
  // So its code can't stand for another district that day.
  claim if result {
    history.holders.get(district) is some(holder) and holder.is_in_use(target)
  }

  could_lie_in(history, target, id, district) and every end: HolderId? {
    if could_lie_in(history, target, id, end) { end == district }
  }
}

fn has_ended(holder: Holder, date: Date) -> Bool { holder.end is some(end) and end.date <= date }

// Where a closed facility of `district` could go at its next change: to its heir, if it has one,
// and otherwise to any of its successors.
fn next_districts(history: History, target: Date, district: HolderId) -> List<HolderId> {
  claim every part: HolderId {
    result.has(part) == could_pass_to(history, target, district, part)
  }

  claim every end: HolderId? {
    could_end_in(history, target, district, end)
      == if result.is_empty() {
        if has_ended(history.holders[district], target) { end is none } else { end == district }
      } else {
        any part in result { could_end_in(history, target, part, end) }
      }
  }

  change = history.holders[district].end else return []
  if target < change.date { return [] }
  if heir_of(history.holders, district) is some(heir) { return [heir] }
  change.links.map(link => link.other)
}

fn home_from_parts(
  history: History,
  target: Date,
  district: HolderId,
  homes: DistrictHomes,
) -> HolderId? {
  proved require are_district_homes(history, target, homes)
  claim is_home(history, target, district, result)

  parts = next_districts(history, target, district)
  if parts.is_empty() {
    return if has_ended(history.holders[district], target) { none } else { district }
  }

  prove every only: HolderId {
    must_end_in(history, target, district, only)
      == every part in parts { must_end_in(history, target, part, only) }
  }

  first = homes[parts[0]]
  if parts.all(part => homes[part] == first) { first } else { none }
}

// Follows every part of `district` to the target date. `homes` saves following a district again for
// each route to it, and for each facility that closed on the way.
fn follow(
  history: History,
  target: Date,
  district: HolderId,
  edit homes: DistrictHomes,
) -> HolderId? {
  proved require are_district_homes(history, target, homes)
  claim are_district_homes(history, target, homes)
  claim is_home(history, target, district, result)

  // A history can be too deep for recursion.
  var waiting: List<HolderId> = [district]
  while waiting.pop() is some(at) {
    invariant are_district_homes(history, target, homes)

    if homes.has(at) { continue }
    unfollowed = next_districts(history, target, at).filter(part => not homes.has(part))
    if unfollowed.is_empty() {
      homes[at] = home_from_parts(history, target, at, homes)
    } else {
      waiting.push(at)
      waiting.append(unfollowed)
    }
  }

  homes[district]
}

// Returns `districts`, and all that their closed facilities could pass to by the target date.
fn reached_from(history: History, target: Date, districts: [HolderId]) -> Set<HolderId> {
  claim every district in districts {
    every end: HolderId {
      if could_end_in(history, target, district, end) { result.has(end) }
    }
  }

  var reached = Set<HolderId>(), waiting = copy districts
  while waiting.pop() is some(at) {
    invariant is_explored(history, target, reached, waiting)
    invariant every district in districts { reached.has(district) or waiting.has(district) }

    if reached.add(at) { waiting.append(next_districts(history, target, at)) }
  }

  prove every district in districts {
    every end: HolderId {
      if could_end_in(history, target, district, end) { reached.has(end) }
    }
  } by {
    has_every_end(history, target, reached, district, end)
  }

  reached
}

// Those of `unmatched` that haven't ended by the target date aren't open yet, and are left out.
pub fn closed_homes_of(history: History, target: Date, unmatched: [Portion]) -> ClosedHomes {
  claim every id: HolderId {
    every district: HolderId {
      (result.counted_in.get(id) == district)
        == (is_among(id, unmatched) and belongs_in(history, target, id, district))
    }
  }

  claim every each in unmatched {
    every district: HolderId {
      if could_lie_in(history, target, each.holder, district) {
        result.counted_in.has(each.holder) or result.doubted.has(district)
      }
    }
  }

  var counted_in = Map<HolderId, HolderId>(), scattered = List<HolderId>(), homes = DistrictHomes()
  for at, portion in unmatched {
    invariant every id: HolderId {
      every district: HolderId {
        (counted_in.get(id) == district)
          == (is_among(id, unmatched[..at]) and belongs_in(history, target, id, district))
      }
    }

    invariant every each in unmatched[..at] {
      if history.holders.get(each.holder) is some(holder) and has_ended(holder, target) {
        counted_in.has(each.holder) or (holder.district is some(last) and scattered.has(last))
      }
    }

    facility = history.holders[portion.holder]
    if not has_ended(facility, target) { continue }
    last_district = facility.district else panic("a facility has a district")
    match follow(history, target, last_district, edit homes) {
      some(district) => counted_in[portion.holder] = district
      none => scattered.push(last_district)
    }
  }

  ClosedHomes { counted_in, doubted: reached_from(history, target, scattered) }
}
