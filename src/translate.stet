// Carries a count from one holder through the history, forward or back, to a target date.
part proofs/translate

import decimal
import time { Date }
import ./history { Boundary, Change, History, HolderId, Share, is_in_sequence }

// Bounds the work for one request. More steps than this couldn't fit in a datagram.
pub const max_steps = 1000

pub type Count = Int where it >= 0

// The part of the count that reached a holder. If `is_partial`, the holder is beyond an unresolved
// split, and may be due more.
pub data Portion { holder: HolderId, count: Count, is_partial: Bool }

// One link that was followed, in the direction of travel, and the portion that it carried.
pub data Step { date: Date, change: Change, share: Share?, from: HolderId, to: Portion }

pub data Translation {
  matches: List<Portion> = [],     // in use on the target date
  unmatched: List<Portion> = [],   // closed by then or, going back, not yet open
  unresolved: List<Portion> = [],  // held up at a split with no shares
  steps: List<Step> = [],
}

pub data TooManySteps {}

pub spec fn total(portions: [Portion]) -> Int { portions.sum(portion => portion.count) }

spec fn carried(steps: [Step]) -> Int { steps.sum(step => step.to.count) }

spec fn lacks_shares(boundary: Boundary) -> Bool {
  boundary.links.size > 1 and boundary.shares.is_empty()
}

// Whether `holder` is the source, or one of `steps` leads to it.
pub spec fn is_reached(holder: HolderId, source: HolderId, steps: [Step]) -> Bool {
  holder == source or any step in steps { step.to.holder == holder }
}

spec fn boundary_of(history: History, holder: HolderId, target: Date) -> Boundary? {
  (try history.holders.get(holder)).boundary_toward(target)
}

spec fn is_recorded(history: History, step: Step, target: Date) -> Bool {
  boundary_of(history, step.from, target) is some(boundary)
    and step.date == boundary.date
    and any link in boundary.links { link.other == step.to.holder and link.change == step.change }
}

spec fn is_unshared_split(history: History, holder: HolderId, target: Date) -> Bool {
  boundary_of(history, holder, target) is some(boundary) and lacks_shares(boundary)
}

// All of the count that has come to `holder`, by every route.
spec fn received(holder: HolderId, source: HolderId, count: Int, steps: [Step]) -> Int {
  (if holder == source { count } else { 0 }) + sent_to(holder, steps)
}

spec fn sent_to(holder: HolderId, steps: [Step]) -> Int {
  steps.sum(step => if step.to.holder == holder { step.to.count } else { 0 })
}

spec fn may_be_due_more(holder: HolderId, steps: [Step]) -> Bool {
  any step in steps { step.to.holder == holder and step.to.is_partial }
}

// Whether `steps` follow each link of `boundary` once, and take to the holder at its far end that
// link's own share of `count`, to within less than 1.
spec fn is_crossing(steps: [Step], boundary: Boundary, count: Int, is_partial: Bool) -> Bool {
  whole = boundary.shares.sum()
  steps.size == boundary.links.size
    and carried(steps) == (if steps.is_empty() or lacks_shares(boundary) { 0 } else { count })
    and every i, step in steps {
      step.date == boundary.date
        and step.change == boundary.links[i].change
        and step.to.holder == boundary.links[i].other
        and step.share == boundary.shares.get(i)
        and step.to.is_partial == (is_partial or lacks_shares(boundary))
        and if step.share is some(share) { (step.to.count * whole - count * share).abs() < whole }
    }
}

spec fn portions_at(holder: HolderId, portions: [Portion]) -> [Portion] {
  portions.filter(each => each.holder == holder)
}

spec fn steps_from(holder: HolderId, steps: [Step]) -> [Step] {
  steps.filter(step => step.from == holder)
}

// If a holder belongs in a list, it's there once, with this count. Otherwise it isn't there.
spec fn is_listed(listed: [Portion], belongs: Bool, count: Int, is_partial: Bool) -> Bool {
  listed.size == (if belongs { 1 } else { 0 })
    and every each in listed { each.count == count and each.is_partial == is_partial }
}

// Whether `found` accounts for `count` at `holder`, whose next change is `next`.
spec fn is_settled(
  found: Translation,
  holder: HolderId,
  next: Boundary?,
  count: Int,
  is_partial: Bool,
) -> Bool {
  steps = steps_from(holder, found.steps)
  is_listed(portions_at(holder, found.matches), next is none, count, is_partial)
    and is_listed(
      portions_at(holder, found.unmatched),
      next is some(last) and last.links.is_empty(),
      count,
      is_partial,
    )
    and is_listed(
      portions_at(holder, found.unresolved),
      next is some(split) and lacks_shares(split),
      count,
      is_partial,
    )
    and if next is some(boundary) {
      is_crossing(steps, boundary, count, is_partial)
    } else {
      steps.is_empty()
    }
}

// Returns a part for each link, or none if that would take shares that weren't recorded.
fn divide(count: Count, boundary: Boundary) -> List<Int>? {
  require not boundary.links.is_empty()
  claim (result is none) == lacks_shares(boundary)
  claim if result is some(parts) {
    parts.size == boundary.links.size and parts.sum() == count and every part in parts { part >= 0 }
  }

  // Each part is less than 1 from count * share / whole.
  spec whole = boundary.shares.sum()
  claim if result is some(parts) {
    every i, share in boundary.shares { (parts[i] * whole - count * share).abs() < whole }
  }

  if boundary.links.size == 1 { return [count] }
  decimal.split_by_weights(count, boundary.shares.map(share => Int(share)))
}

// With no `parts`, the links are still followed, to find the codes, but they carry nothing.
fn steps_across(boundary: Boundary, portion: Portion, parts: List<Int>?) -> List<Step> {
  require if parts is some(known) { known.size == boundary.links.size }
  claim carried(result) == if parts is some(known) { known.sum() } else { 0 }

  List.filled_by(boundary.links.size, i => Step {
    date: boundary.date,
    change: boundary.links[i].change,
    share: boundary.shares.get(i),
    from: portion.holder,
    to: Portion {
      holder: boundary.links[i].other,
      count: if parts is some(known) { known[i] } else { 0 },
      is_partial: portion.is_partial or parts is none,
    },
  })
}

// Portions that meet at a holder are pooled, so that they're divided and rounded as one.
fn pool(edit pending: List<Portion>, arrival: Portion) {
  claim total(pending) == total(old pending) + arrival.count
  claim every portion in pending {
    portion.holder == arrival.holder
      or any earlier in old pending { earlier.holder == portion.holder }
  }

  claim if are_distinct(old pending) { are_distinct(pending) }
  claim every holder: HolderId {
    if holder == arrival.holder {
      held(holder, pending) == held(holder, old pending) + arrival.count
        and is_among(holder, pending)
        and is_partial_in(holder, pending)
          == (is_partial_in(holder, old pending) or arrival.is_partial)
    } else {
      held(holder, pending) == held(holder, old pending)
        and is_among(holder, pending) == is_among(holder, old pending)
        and is_partial_in(holder, pending) == is_partial_in(holder, old pending)
    }
  }

  at = pending.find_where(portion => portion.holder == arrival.holder)
    else return pending.push(arrival)
  pending[at].count += arrival.count
  if arrival.is_partial { pending[at].is_partial = true }
}

fn pool_all(edit pending: List<Portion>, steps: [Step]) {
  claim total(pending) == total(old pending) + carried(steps)
  claim is_pooled(old pending, pending, steps)

  for step in steps { pool(edit pending, step.to) }
}

// Lists `portion` if it has come to rest or is held up, and returns the steps that lead on from it.
fn Translation.settle(edit self, history: History, target: Date, portion: Portion) -> List<Step> {
  claim if succeeds {
    portion.holder < history.holders.size and @steps == old @steps
  }

  claim if succeeds {
    is_move(old self, self, portion, boundary_of(history, portion.holder, target), result)
  }

  boundary = history.holders[portion.holder].boundary_toward(target) else {
    @matches.push(portion)
    return []
  }

  if boundary.links.is_empty() {
    @unmatched.push(portion)
    return []
  }

  if @steps.size + boundary.links.size > max_steps { fail TooManySteps {} }
  parts = divide(portion.count, boundary)
  if parts is none { @unresolved.push(portion) }
  steps_across(boundary, portion, parts)
}

// Picks the portion whose next change is farthest from the target. Nothing more can reach its
// holder, and the steps come out in the order of travel.
fn next_to_move(history: History, pending: [Portion], target: Date) -> Size? {
  claim (result is none) == pending.is_empty()
  claim if result is some(at) {
    at < pending.size and every each in pending {
      distance(history, each.holder, target) <= distance(history, pending[at].holder, target)
    }
  }

  pending.find_min_by(portion => {
    holder = history.holders[portion.holder]
    days_left =
      holder.boundary_toward(target).map(next => time.days_between(next.date, target).abs())
    (-(days_left else -1), holder.code[..])
  })
}

pub fn translate(history: History, source: HolderId, target: Date, count: Count) -> Translation {
  claim if succeeds {
    total(result.matches) + total(result.unmatched) + total(result.unresolved) == count
  }

  claim if succeeds {
    every portion in result.matches { history.holders[portion.holder].is_in_use(target) }
  }

  // Every holder in the result is joined to the source by a chain of recorded links.
  claim if succeeds {
    every i, step in result.steps {
      is_recorded(history, step, target) and is_reached(step.from, source, result.steps[..i])
    }
  }

  claim if succeeds {
    every portion in result.matches + result.unmatched + result.unresolved {
      is_reached(portion.holder, source, result.steps)
    }
  }

  // A split without shares carries nothing and is reported, and nothing else is called unresolved.
  claim if succeeds {
    every step in result.steps {
      if is_unshared_split(history, step.from, target) {
        step.to.count == 0
          and step.to.is_partial
          and any portion in result.unresolved { portion.holder == step.from }
      }
    }
  }

  claim if succeeds {
    every portion in result.unresolved { is_unshared_split(history, portion.holder, target) }
  }

  // Each holder that's reached is dealt with once, with all that came to it. Every link from it is
  // followed, and each part goes to the holder whose share it is.
  claim if succeeds {
    every holder: HolderId {
      if is_reached(holder, source, result.steps) {
        is_settled(
          result,
          holder,
          boundary_of(history, holder, target),
          received(holder, source, count, result.steps),
          may_be_due_more(holder, result.steps),
        )
      }
    }
  }

  var found = Translation {}
  var pending: List<Portion> = [Portion { holder: source, count, is_partial: false }]
  while next_to_move(history, pending, target) is some(at) {
    invariant total(pending)
        + total(found.matches)
        + total(found.unmatched)
        + total(found.unresolved)
      == count
    invariant every each in found.matches { history.holders[each.holder].is_in_use(target) }

    invariant every i, step in found.steps {
      is_recorded(history, step, target) and is_reached(step.from, source, found.steps[..i])
    }

    invariant every each in pending { is_reached(each.holder, source, found.steps) }
    invariant every step in found.steps {
      if is_unshared_split(history, step.from, target) {
        step.to.count == 0
          and step.to.is_partial
          and any each in found.unresolved { each.holder == step.from }
      }
    }

    invariant is_on_course(history, target, source, count, pending, found)

    spec waiting = pending
    spec was = found
    portion = pending.swap_remove(at)
    spec rest = pending
    proof takes_one(waiting, at, rest)
    steps = found.settle(history, target, portion)
    pool_all(edit pending, steps)
    spec taken = steps
    found.steps.append(steps)
    proof stays_on_course(
      history, target, source, count, waiting, was, portion, rest, taken, pending, found,
    )
  }

  found
}
