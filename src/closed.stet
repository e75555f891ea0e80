// Finds the district of the target date in which each closed facility's amount is counted.
import time { Date }
import ./history { History, Holder, HolderId, heir_of }
import ./translate { Portion }

// The district of each closed facility that has one.
pub type Placings = Map<HolderId, HolderId>

// What each district that's been followed so far has become by the target date, if anything.
type Fates = Map<HolderId, HolderId?>

// Follows `district` to the target date, as a facility with no rows of its own would. `fates` saves
// following a long run of changes again for each facility that closed along it.
fn follow(history: History, target: Date, district: HolderId, edit fates: Fates) -> HolderId? {
  var passed = List<HolderId>(), fate = some(district)
  while fate is some(at) and has_ended(history.holders[at], target) {
    if fates.get(at) is some(known) {
      fate = known
      break
    }

    passed.push(at)
    fate = heir_of(history.holders, at)
  }

  for id in passed { fates[id] = fate }
  fate
}

fn has_ended(holder: Holder, date: Date) -> Bool { holder.end is some(end) and end.date <= date }

// Those of `unmatched` that haven't ended by the target date aren't open yet, and are left out.
pub fn placings_of(history: History, target: Date, unmatched: [Portion]) -> Placings {
  var placings = Placings(), fates = Fates()
  for portion in unmatched {
    facility = history.holders[portion.holder]
    if not has_ended(facility, target) { continue }
    last_district = facility.district else panic("a facility has a district")
    placings[portion.holder] = follow(history, target, last_district, edit fates) else continue
  }

  placings
}
