// The terms and lemmas that the proofs in districts.stet use.
part of districts

spec fn home_in(homes: FacilityHomes, holder: HolderId) -> HolderId? { try homes.get(holder) }

spec fn is_at_home(history: History, homes: FacilityHomes, id: HolderId) -> Bool {
  history.holders.get(id) is some(holder) and home_in(homes, id) == holder.district
}

// None of `steps` leads from a holder that has a home to one with another home, or with none.
spec fn are_facility_homes(
  history: History,
  found: Translation,
  closed_homes: ClosedHomes,
  homes: FacilityHomes,
  steps: [Step],
) -> Bool {
  (every each in found.matches { is_at_home(history, homes, each.holder) })
    and (every each in found.unmatched {
      home_in(homes, each.holder) == closed_homes.counted_in.get(each.holder)
    })
    and every step in steps {
      homes.has(step.from)
        and (home_in(homes, step.from) is none
          or home_in(homes, step.from) == home_in(homes, step.to.holder))
    }
}

// The district whose sum `step` makes partial, if any.
spec fn doubted_by(homes: FacilityHomes, step: Step) -> HolderId? {
  if step.to.is_partial and home_in(homes, step.from) is none {
    home_in(homes, step.to.holder)
  } else {
    none
  }
}

// A chain keeps its split's home. If the split has none and the chain's end has one, then one of
// its steps was the first to have it.
proof fn follows_chain(
  history: History,
  found: Translation,
  closed_homes: ClosedHomes,
  homes: FacilityHomes,
  chain: [Step],
) {
  require is_traced(found)
    and are_facility_homes(history, found, closed_homes, homes, found.steps)
    and is_chain(found, chain)

  spec last = chain[chain.size - 1]
  spec first_home = home_in(homes, chain[0].from)
  spec last_home = home_in(homes, last.to.holder)
  claim last.to.is_partial
  claim if first_home is not none { last_home == first_home }
  claim if first_home is none and last_home is not none {
    any step in found.steps { doubted_by(homes, step) == last_home }
  }

  prove found.steps.has(last)
  if chain.size > 1 {
    follows_chain(history, found, closed_homes, homes, chain[..chain.size - 1])
  }
}
