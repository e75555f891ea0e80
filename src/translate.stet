// Carries a count from one holder through the history, forward or back, to a target date.
import decimal
import time { Date }
import ./history { Boundary, Change, History, HolderId, Share }

// Bounds the work for one request. More steps than this couldn't fit in a datagram.
pub const max_steps = 1000

pub type Count = Int where it >= 0

// The part of the count that reached a holder. If `is_partial`, the holder is beyond an unresolved
// split, and may be due more.
pub data Portion { holder: HolderId, count: Count, is_partial: Bool }

// One link that was followed, in the direction of travel, and the portion that it carried.
pub data Step { date: Date, change: Change, share: Share?, from: HolderId, to: Portion }

pub data Translation {
  matches: List<Portion> = [],     // in use on the target date
  unmatched: List<Portion> = [],   // closed by then or, going back, not yet open
  unresolved: List<Portion> = [],  // held up at a split with no shares
  steps: List<Step> = [],
}

pub data TooManySteps {}

pub spec fn total(portions: [Portion]) -> Int { portions.sum(portion => portion.count) }

spec fn carried(steps: [Step]) -> Int { steps.sum(step => step.to.count) }

spec fn lacks_shares(boundary: Boundary) -> Bool {
  boundary.links.size > 1 and boundary.shares.is_empty()
}

// Whether `holder` is the source, or one of `steps` leads to it.
spec fn is_reached(holder: HolderId, source: HolderId, steps: [Step]) -> Bool {
  holder == source or any step in steps { step.to.holder == holder }
}

spec fn boundary_of(history: History, holder: HolderId, target: Date) -> Boundary? {
  (try history.holders.get(holder)).boundary_toward(target)
}

spec fn is_recorded(history: History, step: Step, target: Date) -> Bool {
  boundary_of(history, step.from, target) is some(boundary)
    and step.date == boundary.date
    and any link in boundary.links { link.other == step.to.holder and link.change == step.change }
}

spec fn is_unshared_split(history: History, holder: HolderId, target: Date) -> Bool {
  boundary_of(history, holder, target) is some(boundary) and lacks_shares(boundary)
}

// Returns a part for each link, or none if that would take shares that weren't recorded.
fn divide(count: Count, boundary: Boundary) -> List<Int>? {
  require not boundary.links.is_empty()
  claim (result is none) == lacks_shares(boundary)
  claim if result is some(parts) {
    parts.size == boundary.links.size and parts.sum() == count and every part in parts { part >= 0 }
  }

  // Each part is less than 1 from count * share / whole.
  spec whole = boundary.shares.sum()
  claim if result is some(parts) {
    every i, share in boundary.shares { (parts[i] * whole - count * share).abs() < whole }
  }

  if boundary.links.size == 1 { return [count] }
  decimal.split_by_weights(count, boundary.shares.map(share => Int(share)))
}

// With no `parts`, the links are still followed, to find the codes, but they carry nothing.
fn steps_across(boundary: Boundary, portion: Portion, parts: List<Int>?) -> List<Step> {
  require if parts is some(known) { known.size == boundary.links.size }
  claim carried(result) == if parts is some(known) { known.sum() } else { 0 }

  List.filled_by(boundary.links.size, i => Step {
    date: boundary.date,
    change: boundary.links[i].change,
    share: boundary.shares.get(i),
    from: portion.holder,
    to: Portion {
      holder: boundary.links[i].other,
      count: if parts is some(known) { known[i] } else { 0 },
      is_partial: portion.is_partial or parts is none,
    },
  })
}

// Portions that meet at a holder are pooled, so that they're divided and rounded as one.
fn pool(edit pending: List<Portion>, arrival: Portion) {
  claim total(pending) == total(old pending) + arrival.count
  claim every portion in pending {
    portion.holder == arrival.holder
      or any earlier in old pending { earlier.holder == portion.holder }
  }

  at = pending.find_where(portion => portion.holder == arrival.holder)
    else return pending.push(arrival)
  pending[at].count += arrival.count
  if arrival.is_partial { pending[at].is_partial = true }
}

// Picks the portion whose next change is farthest from the target. Nothing more can reach its
// holder, and the steps come out in the order of travel.
fn next_to_move(history: History, pending: [Portion], target: Date) -> Size? {
  pending.find_min_by(portion => {
    holder = history.holders[portion.holder]
    days_left =
      holder.boundary_toward(target).map(next => time.days_between(next.date, target).abs())
    (-(days_left else -1), holder.code[..])
  })
}

pub fn translate(history: History, source: HolderId, target: Date, count: Count) -> Translation {
  claim if succeeds {
    total(result.matches) + total(result.unmatched) + total(result.unresolved) == count
  }

  claim if succeeds {
    every portion in result.matches { history.holders[portion.holder].is_in_use(target) }
  }

  // Every holder in the result is joined to the source by a chain of recorded links.
  claim if succeeds {
    every i, step in result.steps {
      is_recorded(history, step, target) and is_reached(step.from, source, result.steps[..i])
    }
  }

  claim if succeeds {
    every portion in result.matches + result.unmatched + result.unresolved {
      is_reached(portion.holder, source, result.steps)
    }
  }

  // A split without shares carries nothing and is reported, and nothing else is called unresolved.
  claim if succeeds {
    every step in result.steps {
      if is_unshared_split(history, step.from, target) {
        step.to.count == 0
          and step.to.is_partial
          and any portion in result.unresolved { portion.holder == step.from }
      }
    }
  }

  claim if succeeds {
    every portion in result.unresolved { is_unshared_split(history, portion.holder, target) }
  }

  var found = Translation {}
  var pending: List<Portion> = [Portion { holder: source, count, is_partial: false }]
  while next_to_move(history, pending, target) is some(at) {
    invariant total(pending)
        + total(found.matches)
        + total(found.unmatched)
        + total(found.unresolved)
      == count
    invariant every each in found.matches { history.holders[each.holder].is_in_use(target) }

    invariant every i, step in found.steps {
      is_recorded(history, step, target) and is_reached(step.from, source, found.steps[..i])
    }

    invariant every each in pending { is_reached(each.holder, source, found.steps) }
    invariant every step in found.steps {
      if is_unshared_split(history, step.from, target) {
        step.to.count == 0
          and step.to.is_partial
          and any each in found.unresolved { each.holder == step.from }
      }
    }

    portion = pending.swap_remove(at)
    boundary = history.holders[portion.holder].boundary_toward(target) else {
      found.matches.push(portion)
      continue
    }

    if boundary.links.is_empty() {
      found.unmatched.push(portion)
      continue
    }

    if found.steps.size + boundary.links.size > max_steps { fail TooManySteps {} }
    parts = divide(portion.count, boundary)
    if parts is none { found.unresolved.push(portion) }
    steps = steps_across(boundary, portion, parts)
    spec before = total(pending)
    for i, step in steps {
      invariant total(pending) == before + carried(steps[..i])

      pool(edit pending, step.to)
    }

    found.steps.append(steps)
  }

  found
}
