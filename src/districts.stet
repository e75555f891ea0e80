// Adds up a translation of facilities by the districts of its target date.
import ./history { History, HolderId }
import ./translate { Portion, Translation }

// For each holder that was reached, the one district in which every chain of changes from it ends
// at a match, or none if there's no such district.
type Homes = Map<HolderId, HolderId?>

pub data Districts {
  sums: List<Portion>,                  // one for each district that has a match
  counted_in: Map<HolderId, HolderId>,  // the district of each unresolved split that's in a sum
}

fn home_of(homes: Homes, holder: HolderId) -> HolderId? {
  homes.get(holder) else panic("every holder that was reached has been settled")
}

fn homes_of(history: History, found: Translation) -> Homes {
  var homes = Homes()
  for portion in found.matches {
    homes[portion.holder] = history.holders[portion.holder].district
  }

  for portion in found.unmatched { homes[portion.holder] = none }

  // Going backward, all the steps from a holder come before any that leads to it.
  for step in reverse found.steps {
    beyond = home_of(homes, step.to.holder)
    edit home = homes.get_or_insert(step.from, beyond)
    if home != beyond { home = none }
  }

  homes
}

pub fn districts_of(history: History, found: Translation) -> Districts {
  homes = homes_of(history, found)
  var sums = Map<HolderId, Portion>(), counted_in = Map<HolderId, HolderId>()
  for portion in found.matches {
    district = history.holders[portion.holder].district else panic("a facility has a district")
    sums.get_or_insert(district, Portion {
      holder: district,
      count: 0,
      is_partial: false,
    }).count += portion.count
  }

  for portion in found.unresolved {
    district = home_of(homes, portion.holder) else continue
    sums[district].count += portion.count
    counted_in[portion.holder] = district
  }

  // A chain from an unresolved split with no home has such a step, if it ends at a match.
  for step in found.steps {
    if step.to.is_partial
        and home_of(homes, step.from) is none
        and home_of(homes, step.to.holder) is some(district) {
      sums[district].is_partial = true
    }
  }

  Districts { sums: sums.values(), counted_in }
}
