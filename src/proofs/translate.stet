// The terms and lemmas that the proofs in translate.stet use.
part of translate

pub spec fn amount_at(holder: HolderId, portions: [Portion]) -> Int {
  portions.sum(each => if each.holder == holder { each.count } else { 0 })
}

pub spec fn is_among(holder: HolderId, portions: [Portion]) -> Bool {
  any each in portions { each.holder == holder }
}

spec fn is_partial_in(holder: HolderId, portions: [Portion]) -> Bool {
  any each in portions { each.holder == holder and each.is_partial }
}

spec fn total_waiting(waiting: Waiting) -> Int { waiting.values().sum(portion => portion.count) }

spec fn waiting_at(holder: HolderId, waiting: Waiting) -> Int { waiting.get(holder)?.count else 0 }

spec fn is_partial_at(holder: HolderId, waiting: Waiting) -> Bool {
  waiting.get(holder) is some(portion) and portion.is_partial
}

// Whether every portion has a turn, and the turns are in order of their holders' distances.
spec fn is_in_line(history: History, target: Date, pending: Pending) -> Bool {
  turns = pending.turns.items()
  is_heap(turns, goes_before)
    and (every turn in turns { turn.days_left == distance(history, turn.holder, target) })
    and every holder, portion in pending.portions {
      portion.holder == holder and any turn in turns { turn.holder == holder }
    }
}

// Whether `waiting` has all of `portions`, and nothing else.
spec fn holds(waiting: Waiting, portions: [Portion]) -> Bool {
  every holder: HolderId {
    waiting_at(holder, waiting) == amount_at(holder, portions)
      and waiting.has(holder) == is_among(holder, portions)
      and is_partial_at(holder, waiting) == is_partial_in(holder, portions)
  }
}

spec fn leads_to(holder: HolderId, steps: [Step]) -> Bool {
  any step in steps { step.to.holder == holder }
}

// Whether `after` is `before` with what `steps` carried.
spec fn is_pooled(before: Waiting, after: Waiting, steps: [Step]) -> Bool {
  every holder: HolderId {
    waiting_at(holder, after) == waiting_at(holder, before) + sent_to(holder, steps)
      and after.has(holder) == (before.has(holder) or leads_to(holder, steps))
      and is_partial_at(holder, after)
        == (is_partial_at(holder, before) or may_be_due_more(holder, steps))
  }
}

// Whether `after` is `before` with `portion` taken out.
spec fn is_taken(before: Waiting, after: Waiting, portion: Portion) -> Bool {
  before.get(portion.holder) == portion
    and not after.has(portion.holder)
    and every holder: HolderId {
      holder == portion.holder or after.get(holder) == before.get(holder)
    }
}

// Whether `after` is `before` with `portion` in the lists that it belongs in, and `steps` lead on
// from it.
spec fn is_move(
  before: Translation,
  after: Translation,
  portion: Portion,
  next: Boundary?,
  steps: [Step],
) -> Bool {
  after.matches == before.matches + (if next is none { [portion] } else { [] })
    and after.unmatched
      == before.unmatched
        + (if next is some(last) and last.links.is_empty() { [portion] } else { [] })
    and after.unresolved
      == before.unresolved
        + (if next is some(split) and lacks_shares(split) { [portion] } else { [] })
    and (every step in steps { step.from == portion.holder })
    and if next is some(boundary) {
      is_crossing(steps, boundary, portion.count, portion.is_partial)
    } else {
      steps.is_empty()
    }
}

// The days from a holder's next change to the target, or -1 if it has none.
spec fn distance(history: History, holder: HolderId, target: Date) -> Int {
  if boundary_of(history, holder, target) is some(next) {
    time.days_between(next.date, target).abs()
  } else {
    -1
  }
}

spec fn is_farthest(history: History, target: Date, holder: HolderId, waiting: Waiting) -> Bool {
  every other: HolderId {
    if waiting.has(other) {
      distance(history, other, target) <= distance(history, holder, target)
    }
  }
}

proof fn links_lead_nearer(history: History, holder: HolderId, target: Date, other: HolderId) {
  require boundary_of(history, holder, target) is some(next)
    and any link in next.links { link.other == other }
  claim distance(history, other, target) < distance(history, holder, target)

  prove is_in_sequence(history.holders, history.holders[holder])
}

spec fn is_untouched(found: Translation, holder: HolderId) -> Bool {
  portions_at(holder, found.matches).is_empty()
    and portions_at(holder, found.unmatched).is_empty()
    and portions_at(holder, found.unresolved).is_empty()
    and steps_from(holder, found.steps).is_empty()
}

// A holder that has been reached is either settled or pending. Those that are settled are no nearer
// to the target than any that's pending, so nothing more can come to them.
spec fn holder_is_on_course(
  history: History,
  target: Date,
  sources: [Portion],
  pending: Waiting,
  found: Translation,
  holder: HolderId,
) -> Bool {
  due = received(holder, sources, found.steps)
  is_partial = is_partial_in(holder, sources) or may_be_due_more(holder, found.steps)
  if is_reached(holder, sources, found.steps) and not pending.has(holder) {
    is_settled(found, holder, boundary_of(history, holder, target), due, is_partial)
      and is_farthest(history, target, holder, pending)
  } else {
    is_untouched(found, holder)
      and waiting_at(holder, pending) == due
      and is_partial_at(holder, pending) == is_partial
      and pending.has(holder) == is_reached(holder, sources, found.steps)
  }
}

spec fn is_on_course(
  history: History,
  target: Date,
  sources: [Portion],
  pending: Waiting,
  found: Translation,
) -> Bool {
  every holder: HolderId {
    holder_is_on_course(history, target, sources, pending, found, holder)
  }
}

proof fn stays_on_course(
  history: History,
  target: Date,
  sources: [Portion],
  waiting: Waiting,
  was: Translation,
  portion: Portion,
  rest: Waiting,
  steps: [Step],
  pending: Waiting,
  found: Translation,
) {
  spec next = boundary_of(history, portion.holder, target)

  require is_on_course(history, target, sources, waiting, was)
  require is_farthest(history, target, portion.holder, waiting)
  require is_taken(waiting, rest, portion) and is_pooled(rest, pending, steps)
  require is_move(was, found, portion, next, steps) and found.steps == was.steps + steps

  claim is_on_course(history, target, sources, pending, found)

  prove every holder: HolderId {
    if leads_to(holder, steps) {
      distance(history, holder, target) < distance(history, portion.holder, target)
    }
  } by {
    links_lead_nearer(history, portion.holder, target, holder)
  }

  prove every holder: HolderId {
    if pending.has(holder) {
      distance(history, holder, target) <= distance(history, portion.holder, target)
    }
  }

  prove every holder: HolderId {
    holder_is_on_course(history, target, sources, pending, found, holder)
  } by {
    // Each holder was on course, and has since got only what these steps carried.
    prove holder_is_on_course(history, target, sources, waiting, was, holder)
    prove sent_to(holder, found.steps) == sent_to(holder, was.steps) + sent_to(holder, steps)
    prove may_be_due_more(holder, found.steps)
      == (may_be_due_more(holder, was.steps) or may_be_due_more(holder, steps))
    prove leads_to(holder, steps) or sent_to(holder, steps) == 0
    if holder == portion.holder {
      prove not leads_to(holder, steps) and not pending.has(holder) and is_untouched(was, holder)
      prove steps_from(holder, found.steps) == steps
    } else {
      // Nothing is listed for any other holder.
      prove steps_from(holder, found.steps) == steps_from(holder, was.steps)
      prove portions_at(holder, found.matches) == portions_at(holder, was.matches)
      prove portions_at(holder, found.unmatched) == portions_at(holder, was.unmatched)
      prove portions_at(holder, found.unresolved) == portions_at(holder, was.unresolved)
      if is_reached(holder, sources, was.steps) and not waiting.has(holder) {
        // A settled holder is too far from the target for these steps to reach it.
        prove distance(history, portion.holder, target) <= distance(history, holder, target)
        prove not leads_to(holder, steps) and not pending.has(holder)
      }
    }
  }
}

proof fn stays_in_order(
  history: History,
  target: Date,
  sources: [Portion],
  waiting: Waiting,
  was: Translation,
  portion: Portion,
  steps: [Step],
  found: Translation,
) {
  require is_on_course(history, target, sources, waiting, was) and waiting.has(portion.holder)
  require is_move(was, found, portion, boundary_of(history, portion.holder, target), steps)
  require are_in_order(was.steps) and found.steps == was.steps + steps
  claim are_in_order(found.steps)

  // The new steps lead nearer to the target than any holder that has been settled.
  prove every step in steps {
    distance(history, step.to.holder, target) < distance(history, portion.holder, target)
  } by {
    links_lead_nearer(history, portion.holder, target, step.to.holder)
  }

  prove every step in was.steps {
    distance(history, portion.holder, target) <= distance(history, step.from, target)
  }
}

proof fn ends_traced(
  history: History,
  target: Date,
  sources: [Portion],
  pending: Waiting,
  found: Translation,
) {
  require is_on_course(history, target, sources, pending, found) and are_in_order(found.steps)
  claim is_traced(found)

  prove every portion in found.matches { not is_among(portion.holder, found.unmatched) }

  prove every step in found.steps {
    not is_among(step.from, found.matches)
      and not is_among(step.from, found.unmatched)
      and if is_among(step.from, found.unresolved) or may_be_due_more(step.from, found.steps) {
        step.to.is_partial
      }
  } by {
    prove holder_is_on_course(history, target, sources, pending, found, step.from)
  }
}
