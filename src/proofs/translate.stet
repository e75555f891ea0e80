// The terms and lemmas that the proofs in translate.stet use.
part of translate

spec fn held(holder: HolderId, portions: [Portion]) -> Int {
  portions.sum(each => if each.holder == holder { each.count } else { 0 })
}

spec fn is_among(holder: HolderId, portions: [Portion]) -> Bool {
  any each in portions { each.holder == holder }
}

spec fn is_partial_in(holder: HolderId, portions: [Portion]) -> Bool {
  any each in portions { each.holder == holder and each.is_partial }
}

spec fn are_distinct(portions: [Portion]) -> Bool {
  every j, later in portions {
    every i in 0..j { portions[i].holder != later.holder }
  }
}

spec fn leads_to(holder: HolderId, steps: [Step]) -> Bool {
  any step in steps { step.to.holder == holder }
}

// Whether `after` is `before` with what `steps` carried.
spec fn is_pooled(before: [Portion], after: [Portion], steps: [Step]) -> Bool {
  (if are_distinct(before) { are_distinct(after) }) and every holder: HolderId {
    held(holder, after) == held(holder, before) + sent_to(holder, steps)
      and is_among(holder, after) == (is_among(holder, before) or leads_to(holder, steps))
      and is_partial_in(holder, after)
        == (is_partial_in(holder, before) or may_be_due_more(holder, steps))
  }
}

// Whether `after` is `before` with `portion` taken out.
spec fn is_taken(before: [Portion], after: [Portion], portion: Portion) -> Bool {
  are_distinct(after)
    and is_among(portion.holder, before)
    and not is_among(portion.holder, after)
    and held(portion.holder, before) == portion.count
    and is_partial_in(portion.holder, before) == portion.is_partial
    and every holder: HolderId {
      holder == portion.holder
        or (held(holder, after) == held(holder, before)
          and is_among(holder, after) == is_among(holder, before)
          and is_partial_in(holder, after) == is_partial_in(holder, before))
    }
}

proof fn takes_one(before: [Portion], at: Int, after: [Portion]) {
  require are_distinct(before) and 0 <= at < before.size
  require after == before.with_item_at(at, before[before.size - 1])[..before.size - 1]
  claim is_taken(before, after, before[at])
}

// Whether `after` is `before` with `portion` in the lists that it belongs in, and `steps` lead on
// from it.
spec fn is_move(
  before: Translation,
  after: Translation,
  portion: Portion,
  next: Boundary?,
  steps: [Step],
) -> Bool {
  after.matches == before.matches + (if next is none { [portion] } else { [] })
    and after.unmatched
      == before.unmatched
        + (if next is some(last) and last.links.is_empty() { [portion] } else { [] })
    and after.unresolved
      == before.unresolved
        + (if next is some(split) and lacks_shares(split) { [portion] } else { [] })
    and (every step in steps { step.from == portion.holder })
    and if next is some(boundary) {
      is_crossing(steps, boundary, portion.count, portion.is_partial)
    } else {
      steps.is_empty()
    }
}

// The days from a holder's next change to the target, or -1 if it has none.
spec fn distance(history: History, holder: HolderId, target: Date) -> Int {
  if boundary_of(history, holder, target) is some(next) {
    time.days_between(next.date, target).abs()
  } else {
    -1
  }
}

proof fn links_lead_nearer(history: History, holder: HolderId, target: Date, other: HolderId) {
  require boundary_of(history, holder, target) is some(next)
    and any link in next.links { link.other == other }
  claim distance(history, other, target) < distance(history, holder, target)

  prove is_in_sequence(history.holders, history.holders[holder])
}

spec fn is_untouched(found: Translation, holder: HolderId) -> Bool {
  portions_at(holder, found.matches).is_empty()
    and portions_at(holder, found.unmatched).is_empty()
    and portions_at(holder, found.unresolved).is_empty()
    and steps_from(holder, found.steps).is_empty()
}

// A holder that has been reached is either settled or pending. Those that are settled are no nearer
// to the target than any that's pending, so nothing more can come to them.
spec fn holder_is_on_course(
  history: History,
  target: Date,
  source: HolderId,
  count: Int,
  pending: [Portion],
  found: Translation,
  holder: HolderId,
) -> Bool {
  due = received(holder, source, count, found.steps)
  is_partial = may_be_due_more(holder, found.steps)
  if is_reached(holder, source, found.steps) and not is_among(holder, pending) {
    is_settled(found, holder, boundary_of(history, holder, target), due, is_partial)
      and every other: HolderId {
        if is_among(other, pending) {
          distance(history, other, target) <= distance(history, holder, target)
        }
      }
  } else {
    is_untouched(found, holder)
      and held(holder, pending) == due
      and is_partial_in(holder, pending) == is_partial
      and is_among(holder, pending) == is_reached(holder, source, found.steps)
  }
}

spec fn is_on_course(
  history: History,
  target: Date,
  source: HolderId,
  count: Int,
  pending: [Portion],
  found: Translation,
) -> Bool {
  are_distinct(pending) and every holder: HolderId {
    holder_is_on_course(history, target, source, count, pending, found, holder)
  }
}

proof fn stays_on_course(
  history: History,
  target: Date,
  source: HolderId,
  count: Int,
  waiting: [Portion],
  was: Translation,
  portion: Portion,
  rest: [Portion],
  steps: [Step],
  pending: [Portion],
  found: Translation,
) {
  spec next = boundary_of(history, portion.holder, target)

  require is_on_course(history, target, source, count, waiting, was)
  require every each in waiting {
    distance(history, each.holder, target) <= distance(history, portion.holder, target)
  }

  require is_taken(waiting, rest, portion) and is_pooled(rest, pending, steps)
  require is_move(was, found, portion, next, steps) and found.steps == was.steps + steps

  claim is_on_course(history, target, source, count, pending, found)

  prove every holder: HolderId {
    if leads_to(holder, steps) {
      distance(history, holder, target) < distance(history, portion.holder, target)
    }
  } by {
    links_lead_nearer(history, portion.holder, target, holder)
  }

  prove every holder: HolderId {
    if is_among(holder, pending) {
      distance(history, holder, target) <= distance(history, portion.holder, target)
    }
  }

  prove every holder: HolderId {
    holder_is_on_course(history, target, source, count, pending, found, holder)
  } by {
    // Each holder was on course, and has since got only what these steps carried.
    prove holder_is_on_course(history, target, source, count, waiting, was, holder)
    prove sent_to(holder, found.steps) == sent_to(holder, was.steps) + sent_to(holder, steps)
    prove may_be_due_more(holder, found.steps)
      == (may_be_due_more(holder, was.steps) or may_be_due_more(holder, steps))
    prove leads_to(holder, steps) or sent_to(holder, steps) == 0
    if holder == portion.holder {
      prove not leads_to(holder, steps)
        and not is_among(holder, pending)
        and is_untouched(was, holder)
      prove steps_from(holder, found.steps) == steps
    } else {
      // Nothing is listed for any other holder.
      prove steps_from(holder, found.steps) == steps_from(holder, was.steps)
      prove portions_at(holder, found.matches) == portions_at(holder, was.matches)
      prove portions_at(holder, found.unmatched) == portions_at(holder, was.unmatched)
      prove portions_at(holder, found.unresolved) == portions_at(holder, was.unresolved)
      if is_reached(holder, source, was.steps) and not is_among(holder, waiting) {
        // A settled holder is too far from the target for these steps to reach it.
        prove distance(history, portion.holder, target) <= distance(history, holder, target)
        prove not leads_to(holder, steps) and not is_among(holder, pending)
      }
    }
  }
}
