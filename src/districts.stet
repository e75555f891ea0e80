// Adds up a translation of facilities by the districts of its target date.
part proofs/districts

import ./closed { ClosedHomes }
import ./history { History, HolderId }
import ./translate { Count, Portion, Step, Translation, is_among, is_traced }

// The home of each facility that a translation reached: the one district in which every chain of
// changes from it ends, at a match or at a closed facility that's counted there.
type FacilityHomes = Map<HolderId, HolderId?>

pub data Districts {
  sums: List<Portion>,  // one for each district that has a match or is in counted_in
  // the district of each closed facility and split that's in a sum
  counted_in: Map<HolderId, HolderId>,
}

spec fn matched_in(history: History, district: HolderId, matches: [Portion]) -> Int {
  matches.sum(each => if history.holders.get(each.holder)?.district == district {
    each.count
  } else {
    0
  })
}

spec fn counted_toward(
  counted_in: Map<HolderId, HolderId>,
  district: HolderId,
  portions: [Portion],
) -> Int {
  portions.sum(each => if counted_in.get(each.holder) == district { each.count } else { 0 })
}

// Whether `chain` is a run of steps that begins at an unresolved split.
spec fn is_chain(found: Translation, chain: [Step]) -> Bool {
  chain.size > 0 and is_among(chain[0].from, found.unresolved) and every i, step in chain {
    found.steps.has(step) and (i == 0 or step.from == chain[i - 1].to.holder)
  }
}

// If the chain's split is counted in a district, the chain can't come to rest anywhere else.
// Otherwise, if it ends at a match or at a closed facility that's counted, that sum is partial.
spec fn is_allowed_for(
  history: History,
  found: Translation,
  districts: Districts,
  chain: [Step],
) -> Bool {
  require chain.size > 0

  end = chain[chain.size - 1].to.holder
  is_at_rest = is_among(end, found.matches) or is_among(end, found.unmatched)
  reached = if is_among(end, found.unmatched) {
    districts.counted_in.get(end)
  } else {
    history.holders.get(end)?.district
  }

  if districts.counted_in.get(chain[0].from) is some(district) {
    if is_at_rest { reached == district }
  } else {
    every sum in districts.sums {
      if is_at_rest and reached == sum.holder { sum.is_partial }
    }
  }
}

fn home_of(homes: FacilityHomes, holder: HolderId) -> HolderId? {
  homes.get(holder) else panic("every holder that was reached has been settled")
}

fn facility_homes_of(
  history: History,
  found: Translation,
  closed_homes: ClosedHomes,
) -> FacilityHomes {
  proved require is_traced(found)
  claim are_facility_homes(history, found, closed_homes, result, found.steps)

  var homes = FacilityHomes()
  for at, portion in found.matches {
    invariant every each in found.matches[..at] { is_at_home(history, homes, each.holder) }

    homes[portion.holder] = history.holders[portion.holder].district
  }

  for at, portion in found.unmatched {
    invariant every each in found.matches { is_at_home(history, homes, each.holder) }
    invariant every each in found.unmatched[..at] {
      home_in(homes, each.holder) == closed_homes.counted_in.get(each.holder)
    }

    homes[portion.holder] = closed_homes.counted_in.get(portion.holder)
  }

  // Going backward, all the steps from a holder come before any that leads to it.
  for at, step in reverse found.steps {
    invariant are_facility_homes(history, found, closed_homes, homes, found.steps[at..])

    beyond = home_of(homes, step.to.holder)
    edit home = homes.get_or_insert(step.from, beyond)
    if home != beyond { home = none }
  }

  homes
}

// `stopped` has the unmatched and unresolved portions. Each is counted in its home, if it has one.
fn where_counted(homes: FacilityHomes, stopped: [Portion]) -> Map<HolderId, HolderId> {
  claim every id: HolderId {
    result.get(id) == if is_among(id, stopped) { home_in(homes, id) } else { none }
  }

  var counted_in = Map<HolderId, HolderId>()
  for at, portion in stopped {
    invariant every id: HolderId {
      counted_in.get(id) == if is_among(id, stopped[..at]) { home_in(homes, id) } else { none }
    }

    counted_in[portion.holder] = home_of(homes, portion.holder) else continue
  }

  counted_in
}

// The amount in each district that's listed.
type Amounts = Map<HolderId, Count>

fn amounts_of_matches(history: History, matches: [Portion]) -> Amounts {
  claim every id: HolderId {
    result.has(id) == any each in matches { history.holders.get(each.holder)?.district == id }
  }

  claim every id: HolderId { (result.get(id) else 0) == matched_in(history, id, matches) }

  var amounts = Amounts()
  for at, portion in matches {
    invariant every id: HolderId {
      amounts.has(id)
        == any each in matches[..at] { history.holders.get(each.holder)?.district == id }
    }

    invariant every id: HolderId {
      (amounts.get(id) else 0) == matched_in(history, id, matches[..at])
    }

    district = history.holders[portion.holder].district else panic("a facility has a district")
    amounts.get_or_insert(district, 0) += portion.count
  }

  amounts
}

fn add_stopped(edit amounts: Amounts, counted_in: Map<HolderId, HolderId>, stopped: [Portion]) {
  claim every id: HolderId {
    (amounts.get(id) else 0)
      == ((old amounts).get(id) else 0) + counted_toward(counted_in, id, stopped)
  }

  claim every each in stopped {
    if counted_in.get(each.holder) is some(id) { amounts.has(id) }
  }

  for at, portion in stopped {
    invariant every id: HolderId {
      (amounts.get(id) else 0)
        == ((old amounts).get(id) else 0) + counted_toward(counted_in, id, stopped[..at])
    }

    district = counted_in.get(portion.holder) else continue
    amounts.get_or_insert(district, 0) += portion.count
  }
}

// The districts that may be due more from an unresolved split with no home. Every step beyond that
// split is partial. So a chain from it that ends in a district has a partial step from a facility
// with no home to one whose home is that district.
fn doubted_by_splits(homes: FacilityHomes, steps: [Step]) -> Set<HolderId> {
  claim every step in steps {
    if doubted_by(homes, step) is some(district) { result.has(district) }
  }

  var doubted = Set<HolderId>()
  for at, step in steps {
    invariant every each in steps[..at] {
      if doubted_by(homes, each) is some(id) { doubted.has(id) }
    }

    if step.to.is_partial
        and home_of(homes, step.from) is none
        and home_of(homes, step.to.holder) is some(district) {
      doubted.add(district)
    }
  }

  doubted
}

// `closed_homes` is empty unless closed facilities are to be counted.
pub fn districts_of(history: History, found: Translation, closed_homes: ClosedHomes) -> Districts {
  proved require is_traced(found)

  // A district's sum is that of its matches, and of the entries that are said to be counted in it.
  claim every sum in result.sums {
    sum.count
      == matched_in(history, sum.holder, found.matches)
        + counted_toward(result.counted_in, sum.holder, found.unmatched)
        + counted_toward(result.counted_in, sum.holder, found.unresolved)
  }

  // An unmatched facility is counted just where it's placed, and that district is listed, once.
  claim every each in found.unmatched {
    result.counted_in.get(each.holder) == closed_homes.counted_in.get(each.holder)
      and if closed_homes.counted_in.get(each.holder) is some(district) {
        is_among(district, result.sums)
      }
  }

  claim every j, later in result.sums {
    every i in 0..j { result.sums[i].holder != later.holder }
  }

  // Wherever an amount that's held up may go, a sum that isn't partial already allows for it.
  claim every chain: List<Step> {
    if is_chain(found, chain) { is_allowed_for(history, found, result, chain) }
  }

  claim every sum in result.sums {
    if closed_homes.doubted.has(sum.holder) { sum.is_partial }
  }

  homes = facility_homes_of(history, found, closed_homes)
  stopped = found.unmatched + found.unresolved
  counted_in = where_counted(homes, stopped)

  var amounts = amounts_of_matches(history, found.matches)
  add_stopped(edit amounts, counted_in, stopped)

  beyond_splits = doubted_by_splits(homes, found.steps)
  sums = amounts.map((district, count) => Portion {
    holder: district,
    count,
    is_partial: beyond_splits.has(district) or closed_homes.doubted.has(district),
  })

  districts = Districts { sums, counted_in }
  prove every step in found.steps {
    every sum in districts.sums {
      if doubted_by(homes, step) == sum.holder { sum.is_partial }
    }
  }

  prove every chain: List<Step> {
    if is_chain(found, chain) { is_allowed_for(history, found, districts, chain) }
  } by {
    follows_chain(history, found, closed_homes, homes, chain)
  }

  districts
}
