// Adds up a translation of facilities by the districts of its target date.
part proofs/districts

import ./closed { ClosedHomes }
import ./history { History, HolderId }
import ./translate { Portion, Step, Translation, is_among, is_traced }

// The home of each facility that a translation reached: the one district in which every chain of
// changes from it ends, at a match or at a closed facility that's counted there.
type FacilityHomes = Map<HolderId, HolderId?>

pub data Districts {
  sums: List<Portion>,  // one for each district that has a match or is in counted_in
  // the district of each closed facility and split that's in a sum
  counted_in: Map<HolderId, HolderId>,
}

spec fn matched_in(history: History, district: HolderId, matches: [Portion]) -> Int {
  matches.sum(each => if history.holders.get(each.holder)?.district == district {
    each.count
  } else {
    0
  })
}

spec fn counted_toward(
  counted_in: Map<HolderId, HolderId>,
  district: HolderId,
  portions: [Portion],
) -> Int {
  portions.sum(each => if counted_in.get(each.holder) == district { each.count } else { 0 })
}

// Whether `chain` is a run of steps that begins at an unresolved split.
spec fn is_chain(found: Translation, chain: [Step]) -> Bool {
  chain.size > 0 and is_among(chain[0].from, found.unresolved) and every i, step in chain {
    found.steps.has(step) and (i == 0 or step.from == chain[i - 1].to.holder)
  }
}

// If the chain's split is counted in a district, the chain can't come to rest anywhere else.
// Otherwise, if it ends at a match or at a closed facility that's counted, that sum is partial.
spec fn is_allowed_for(
  history: History,
  found: Translation,
  districts: Districts,
  chain: [Step],
) -> Bool {
  require chain.size > 0

  end = chain[chain.size - 1].to.holder
  is_at_rest = is_among(end, found.matches) or is_among(end, found.unmatched)
  reached = if is_among(end, found.unmatched) {
    districts.counted_in.get(end)
  } else {
    history.holders.get(end)?.district
  }

  if districts.counted_in.get(chain[0].from) is some(district) {
    if is_at_rest { reached == district }
  } else {
    every sum in districts.sums {
      if is_at_rest and reached == sum.holder { sum.is_partial }
    }
  }
}

fn home_of(homes: FacilityHomes, holder: HolderId) -> HolderId? {
  homes.get(holder) else panic("every holder that was reached has been settled")
}

fn homes_of(history: History, found: Translation, closed_homes: ClosedHomes) -> FacilityHomes {
  proved require is_traced(found)
  claim are_homes(history, found, closed_homes, result, found.steps)

  var homes = FacilityHomes()
  for at, portion in found.matches {
    invariant every each in found.matches[..at] { is_at_home(history, homes, each.holder) }

    homes[portion.holder] = history.holders[portion.holder].district
  }

  for at, portion in found.unmatched {
    invariant every each in found.matches { is_at_home(history, homes, each.holder) }
    invariant every each in found.unmatched[..at] {
      home_in(homes, each.holder) == closed_homes.counted_in.get(each.holder)
    }

    homes[portion.holder] = closed_homes.counted_in.get(portion.holder)
  }

  // Going backward, all the steps from a holder come before any that leads to it.
  for at, step in reverse found.steps {
    invariant are_homes(history, found, closed_homes, homes, found.steps[at..])

    beyond = home_of(homes, step.to.holder)
    edit home = homes.get_or_insert(step.from, beyond)
    if home != beyond { home = none }
  }

  homes
}

type Sums = Map<HolderId, Portion>

fn empty_sum(district: HolderId) -> Portion {
  Portion { holder: district, count: 0, is_partial: false }
}

fn sums_of_matches(history: History, matches: [Portion]) -> Sums {
  claim every id: HolderId {
    result.has(id) == any each in matches { history.holders.get(each.holder)?.district == id }
  }

  claim every id, sum in result { sum.holder == id }
  claim every id: HolderId {
    (result.get(id)?.count else 0) == matched_in(history, id, matches)
  }

  var sums = Sums()
  for at, portion in matches {
    invariant every id: HolderId {
      sums.has(id) == any each in matches[..at] { history.holders.get(each.holder)?.district == id }
    }

    invariant every id: HolderId {
      (sums.get(id)?.count else 0) == matched_in(history, id, matches[..at])
    }

    district = history.holders[portion.holder].district else panic("a facility has a district")
    sums.get_or_insert(district, empty_sum(district)).count += portion.count
  }

  sums
}

// `closed_homes` is empty unless closed facilities are to be counted.
pub fn districts_of(history: History, found: Translation, closed_homes: ClosedHomes) -> Districts {
  proved require is_traced(found)

  // A district's sum is that of its matches, and of the entries that are said to be counted in it.
  claim every sum in result.sums {
    sum.count
      == matched_in(history, sum.holder, found.matches)
        + counted_toward(result.counted_in, sum.holder, found.unmatched)
        + counted_toward(result.counted_in, sum.holder, found.unresolved)
  }

  // An unmatched facility is counted just where it's placed, and that district is listed, once.
  claim every each in found.unmatched {
    result.counted_in.get(each.holder) == closed_homes.counted_in.get(each.holder)
      and if closed_homes.counted_in.get(each.holder) is some(district) {
        is_among(district, result.sums)
      }
  }

  claim every j, later in result.sums {
    every i in 0..j { result.sums[i].holder != later.holder }
  }

  // Wherever an amount that's held up may go, a sum that isn't partial already allows for it.
  claim every chain: List<Step> {
    if is_chain(found, chain) { is_allowed_for(history, found, result, chain) }
  }

  claim every sum in result.sums {
    if closed_homes.doubted.has(sum.holder) { sum.is_partial }
  }

  homes = homes_of(history, found, closed_homes)
  stopped = found.unmatched + found.unresolved
  var counted_in = Map<HolderId, HolderId>()
  for at, portion in stopped {
    invariant every id: HolderId {
      counted_in.get(id) == if is_among(id, stopped[..at]) { home_in(homes, id) } else { none }
    }

    counted_in[portion.holder] = home_of(homes, portion.holder) else continue
  }

  var sums = sums_of_matches(history, found.matches)
  for at, portion in stopped {
    invariant every id, sum in sums { sum.holder == id }
    invariant every id: HolderId {
      (sums.get(id)?.count else 0)
        == matched_in(history, id, found.matches) + counted_toward(counted_in, id, stopped[..at])
    }

    invariant every each in stopped[..at] {
      if counted_in.get(each.holder) is some(id) { sums.has(id) }
    }

    district = counted_in.get(portion.holder) else continue
    sums.get_or_insert(district, empty_sum(district)).count += portion.count
  }

  // A chain from an unresolved split with no home has such a step, if it ends in a district.
  for at, step in found.steps {
    invariant every id, sum in sums {
      sum.holder == id
        and sum.count
          == matched_in(history, id, found.matches) + counted_toward(counted_in, id, stopped)
    }

    invariant every each in found.steps[..at] {
      if doubted_by(homes, each) is some(id) { sums.get(id) is some(sum) and sum.is_partial }
    }

    if step.to.is_partial
        and home_of(homes, step.from) is none
        and home_of(homes, step.to.holder) is some(district) {
      sums[district].is_partial = true
    }
  }

  for district, edit sum in sums {
    if closed_homes.doubted.has(district) { sum.is_partial = true }
  }

  districts = Districts { sums: sums.values(), counted_in }
  prove every step in found.steps {
    every sum in districts.sums {
      if doubted_by(homes, step) == sum.holder { sum.is_partial }
    }
  }

  prove every chain: List<Step> {
    if is_chain(found, chain) { is_allowed_for(history, found, districts, chain) }
  } by {
    follows_chain(history, found, closed_homes, homes, chain)
  }

  districts
}
