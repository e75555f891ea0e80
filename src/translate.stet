// Carries counts from their holders through the history, forward or back, to a target date.
part proofs/translate

import decimal
import time { Date }
import ./history { Boundary, Change, History, HolderId, Share, is_in_sequence }

// Bounds the work for a request about one code. More steps than this couldn't fit in a datagram.
pub const max_steps = 1000

pub type Count = Int where it >= 0

// The part of the count that reached a holder. If `is_partial`, the holder is beyond an unresolved
// split, and may be due more.
pub data Portion { holder: HolderId, count: Count, is_partial: Bool }

// One link that was followed, in the direction of travel, and the portion that it carried.
pub data Step { date: Date, change: Change, share: Share?, from: HolderId, to: Portion }

pub data Translation {
  matches: List<Portion> = [],     // in use on the target date
  unmatched: List<Portion> = [],   // closed by then or, going back, not yet open
  unresolved: List<Portion> = [],  // held up at a split with no shares
  steps: List<Step> = [],
}

pub data TooManySteps {}

pub spec fn total(portions: [Portion]) -> Int { portions.sum(portion => portion.count) }

spec fn carried(steps: [Step]) -> Int { steps.sum(step => step.to.count) }

spec fn lacks_shares(boundary: Boundary) -> Bool {
  boundary.links.size > 1 and boundary.shares.is_empty()
}

// Whether `holder` is a source, or one of `steps` leads to it.
pub spec fn is_reached(holder: HolderId, sources: [Portion], steps: [Step]) -> Bool {
  is_among(holder, sources) or any step in steps { step.to.holder == holder }
}

spec fn boundary_of(history: History, holder: HolderId, target: Date) -> Boundary? {
  (try history.holders.get(holder)).boundary_toward(target)
}

spec fn is_recorded(history: History, step: Step, target: Date) -> Bool {
  boundary_of(history, step.from, target) is some(boundary)
    and step.date == boundary.date
    and any link in boundary.links { link.other == step.to.holder and link.change == step.change }
}

spec fn is_unshared_split(history: History, holder: HolderId, target: Date) -> Bool {
  boundary_of(history, holder, target) is some(boundary) and lacks_shares(boundary)
}

// All that has come to `holder`, from every source and by every route.
spec fn received(holder: HolderId, sources: [Portion], steps: [Step]) -> Int {
  amount_at(holder, sources) + sent_to(holder, steps)
}

spec fn sent_to(holder: HolderId, steps: [Step]) -> Int {
  steps.sum(step => if step.to.holder == holder { step.to.count } else { 0 })
}

spec fn may_be_due_more(holder: HolderId, steps: [Step]) -> Bool {
  any step in steps { step.to.holder == holder and step.to.is_partial }
}

// Every step that leads to a holder comes before any step from it.
pub spec fn are_in_order(steps: [Step]) -> Bool {
  every j, later in steps {
    every i in 0..j + 1 { steps[i].from != later.to.holder }
  }
}

// Nothing leads on from where a count has come to rest, and every step at or beyond an unresolved
// split is partial.
pub spec fn is_traced(found: Translation) -> Bool {
  are_in_order(found.steps)
    and (every portion in found.matches { not is_among(portion.holder, found.unmatched) })
    and every step in found.steps {
      not is_among(step.from, found.matches)
        and not is_among(step.from, found.unmatched)
        and if is_among(step.from, found.unresolved) or may_be_due_more(step.from, found.steps) {
          step.to.is_partial
        }
    }
}

// Whether `steps` follow each link of `boundary` once, and take to the holder at its far end that
// link's own share of `count`, to within less than 1.
spec fn is_crossing(steps: [Step], boundary: Boundary, count: Int, is_partial: Bool) -> Bool {
  whole = boundary.shares.sum()
  steps.size == boundary.links.size
    and carried(steps) == (if steps.is_empty() or lacks_shares(boundary) { 0 } else { count })
    and every i, step in steps {
      step.date == boundary.date
        and step.change == boundary.links[i].change
        and step.to.holder == boundary.links[i].other
        and step.share == boundary.shares.get(i)
        and step.to.is_partial == (is_partial or lacks_shares(boundary))
        and if step.share is some(share) { (step.to.count * whole - count * share).abs() < whole }
    }
}

spec fn portions_at(holder: HolderId, portions: [Portion]) -> [Portion] {
  portions.filter(each => each.holder == holder)
}

spec fn steps_from(holder: HolderId, steps: [Step]) -> [Step] {
  steps.filter(step => step.from == holder)
}

// If a holder belongs in a list, it's there once, with this count. Otherwise it isn't there.
spec fn is_listed(listed: [Portion], belongs: Bool, count: Int, is_partial: Bool) -> Bool {
  listed.size == (if belongs { 1 } else { 0 })
    and every each in listed { each.count == count and each.is_partial == is_partial }
}

// Whether `found` accounts for `count` at `holder`, whose next change is `next`.
spec fn is_settled(
  found: Translation,
  holder: HolderId,
  next: Boundary?,
  count: Int,
  is_partial: Bool,
) -> Bool {
  steps = steps_from(holder, found.steps)
  is_listed(portions_at(holder, found.matches), next is none, count, is_partial)
    and is_listed(
      portions_at(holder, found.unmatched),
      next is some(last) and last.links.is_empty(),
      count,
      is_partial,
    )
    and is_listed(
      portions_at(holder, found.unresolved),
      next is some(split) and lacks_shares(split),
      count,
      is_partial,
    )
    and if next is some(boundary) {
      is_crossing(steps, boundary, count, is_partial)
    } else {
      steps.is_empty()
    }
}

// Returns a part for each link, or none if that would take shares that weren't recorded.
fn divide(count: Count, boundary: Boundary) -> List<Int>? {
  require not boundary.links.is_empty()
  claim (result is none) == lacks_shares(boundary)
  claim if result is some(parts) {
    parts.size == boundary.links.size and parts.sum() == count and every part in parts { part >= 0 }
  }

  // Each part is less than 1 from count * share / whole.
  spec whole = boundary.shares.sum()
  claim if result is some(parts) {
    every i, share in boundary.shares { (parts[i] * whole - count * share).abs() < whole }
  }

  if boundary.links.size == 1 { return [count] }
  decimal.split_by_weights(count, boundary.shares.map(share => Int(share)))
}

// With no `parts`, the links are still followed, to find the codes, but they carry nothing.
fn steps_across(boundary: Boundary, portion: Portion, parts: List<Int>?) -> List<Step> {
  require if parts is some(known) { known.size == boundary.links.size }
  claim carried(result) == if parts is some(known) { known.sum() } else { 0 }

  List.filled_by(boundary.links.size, i => Step {
    date: boundary.date,
    change: boundary.links[i].change,
    share: boundary.shares.get(i),
    from: portion.holder,
    to: Portion {
      holder: boundary.links[i].other,
      count: if parts is some(known) { known[i] } else { 0 },
      is_partial: portion.is_partial or parts is none,
    },
  })
}

// A holder's place in line. The one whose next change is farthest from the target goes first, since
// nothing more can reach it. The steps then come out in the order of travel.
data Turn { days_left: Int, code: Text, holder: HolderId }

fn goes_before(a: Turn, b: Turn) -> Bool {
  a.days_left > b.days_left or (a.days_left == b.days_left and a.code < b.code)
}

fn turn_of(history: History, target: Date, id: HolderId) -> Turn {
  claim result.holder == id and result.days_left == distance(history, id, target)

  holder = history.holders[id]
  days_left = holder.boundary_toward(target).map(next => time.days_between(next.date, target).abs())
  Turn { days_left: days_left else -1, code: holder.code, holder: id }
}

type Waiting = Map<HolderId, Portion>

// The portions that are yet to be settled, each with its turn.
type Pending { portions: Waiting = Map(), turns: Heap<Turn> = Heap() }

// Portions that meet at a holder are pooled, so that they're divided and rounded as one.
fn Pending.pool(edit self, history: History, target: Date, arrival: Portion) {
  proved require is_in_line(history, target, self)
  claim is_in_line(history, target, self)
  claim total_waiting(@portions) == total_waiting(old @portions) + arrival.count
  claim every holder: HolderId {
    if holder == arrival.holder {
      waiting_at(holder, @portions) == waiting_at(holder, old @portions) + arrival.count
        and @portions.has(holder)
        and is_partial_at(holder, @portions)
          == (is_partial_at(holder, old @portions) or arrival.is_partial)
    } else {
      @portions.get(holder) == (old @portions).get(holder)
    }
  }

  edit waiting = @portions.get(arrival.holder) else {
    @portions[arrival.holder] = arrival
    return @turns.push(turn_of(history, target, arrival.holder), goes_before)
  }

  waiting.count += arrival.count
  if arrival.is_partial { waiting.is_partial = true }
}

fn Pending.pool_all(edit self, history: History, target: Date, steps: [Step]) {
  proved require is_in_line(history, target, self)
  claim is_in_line(history, target, self)
  claim total_waiting(@portions) == total_waiting(old @portions) + carried(steps)
  claim is_pooled(old @portions, @portions, steps)

  for at, step in steps {
    invariant is_pooled(old @portions, @portions, steps[..at])

    @pool(history, target, step.to)
  }
}

fn Pending.new(history: History, target: Date, sources: [Portion]) -> Pending {
  claim is_in_line(history, target, result)
  claim total_waiting(result.portions) == total(sources) and holds(result.portions, sources)

  var pending = Pending {}
  for at, source in sources {
    invariant holds(pending.portions, sources[..at])

    pending.pool(history, target, source)
  }

  pending
}

fn Pending.take_next(edit self, history: ProofOnly<History>, target: ProofOnly<Date>) -> Portion {
  proved require is_in_line(history, target, self)
  claim is_in_line(history, target, self)
  claim total_waiting(@portions) == total_waiting(old @portions) - result.count
  claim is_taken(old @portions, @portions, result)
  claim is_farthest(history, target, result.holder, old @portions)

  turn = @turns.pop(goes_before) else panic("each portion has a turn")
  @portions.swap_remove(turn.holder) else panic("each turn has a portion")
}

// Lists `portion` if it has come to rest or is held up, and returns the steps that lead on from it.
fn Translation.settle(
  edit self,
  history: History,
  target: Date,
  portion: Portion,
  step_limit: Int?,
) -> List<Step> {
  claim if succeeds {
    portion.holder < history.holders.size and @steps == old @steps
  }

  claim if succeeds {
    is_move(old self, self, portion, boundary_of(history, portion.holder, target), result)
  }

  claim if step_limit is none { succeeds }

  boundary = history.holders[portion.holder].boundary_toward(target) else {
    @matches.push(portion)
    return []
  }

  if boundary.links.is_empty() {
    @unmatched.push(portion)
    return []
  }

  if step_limit is some(limit) and @steps.size + boundary.links.size > limit {
    fail TooManySteps {}
  }

  parts = divide(portion.count, boundary)
  if parts is none { @unresolved.push(portion) }
  steps_across(boundary, portion, parts)
}

// Moves all of `sources` together, so each split divides once all that reaches it.
pub fn translate_all(
  history: History,
  sources: [Portion],
  target: Date,
  step_limit: Int?,
) -> Translation {
  claim if succeeds {
    total(result.matches) + total(result.unmatched) + total(result.unresolved) == total(sources)
  }

  claim if succeeds {
    every portion in result.matches { history.holders[portion.holder].is_in_use(target) }
  }

  // Every holder in the result is joined to a source by a chain of recorded links.
  claim if succeeds {
    every i, step in result.steps {
      is_recorded(history, step, target) and is_reached(step.from, sources, result.steps[..i])
    }
  }

  claim if succeeds {
    every portion in result.matches + result.unmatched + result.unresolved {
      is_reached(portion.holder, sources, result.steps)
    }
  }

  // A split without shares carries nothing and is reported, and nothing else is called unresolved.
  claim if succeeds {
    every step in result.steps {
      if is_unshared_split(history, step.from, target) {
        step.to.count == 0
          and step.to.is_partial
          and any portion in result.unresolved { portion.holder == step.from }
      }
    }
  }

  claim if succeeds {
    every portion in result.unresolved { is_unshared_split(history, portion.holder, target) }
  }

  // Each holder that's reached is dealt with once, with all that came to it. Every link from it is
  // followed, and each part goes to the holder whose share it is.
  claim if succeeds {
    every holder: HolderId {
      if is_reached(holder, sources, result.steps) {
        is_settled(
          result,
          holder,
          boundary_of(history, holder, target),
          received(holder, sources, result.steps),
          is_partial_in(holder, sources) or may_be_due_more(holder, result.steps),
        )
      }
    }
  }

  claim if succeeds { is_traced(result) }
  claim if step_limit is none { succeeds }

  var found = Translation {}, pending = Pending(history, target, sources)
  while not pending.portions.is_empty() {
    invariant total_waiting(pending.portions)
        + total(found.matches)
        + total(found.unmatched)
        + total(found.unresolved)
      == total(sources)
    invariant every each in found.matches { history.holders[each.holder].is_in_use(target) }

    invariant every i, step in found.steps {
      is_recorded(history, step, target) and is_reached(step.from, sources, found.steps[..i])
    }

    invariant every holder, _ in pending.portions { is_reached(holder, sources, found.steps) }
    invariant every step in found.steps {
      if is_unshared_split(history, step.from, target) {
        step.to.count == 0
          and step.to.is_partial
          and any each in found.unresolved { each.holder == step.from }
      }
    }

    invariant are_in_order(found.steps)
    invariant is_in_line(history, target, pending)
    invariant is_on_course(history, target, sources, pending.portions, found)

    spec waiting = pending.portions
    spec was = found
    portion = pending.take_next(proof_only(history), proof_only(target))
    spec rest = pending.portions
    steps = found.settle(history, target, portion, step_limit)
    pending.pool_all(history, target, steps)
    spec taken = steps
    found.steps.append(steps)
    proof stays_in_order(history, target, sources, waiting, was, portion, taken, found)
    proof stays_on_course(
      history, target, sources, waiting, was, portion, rest, taken, pending.portions, found,
    )
  }

  proof ends_traced(history, target, sources, pending.portions, found)
  found
}

pub fn translate(history: History, source: HolderId, target: Date, count: Count) -> Translation {
  claim if succeeds {
    total(result.matches) + total(result.unmatched) + total(result.unresolved) == count
  }

  claim if succeeds {
    every portion in result.matches { history.holders[portion.holder].is_in_use(target) }
  }

  // The whole count starts from `source`, and nothing else does.
  claim if succeeds {
    translate_all(
      history,
      [Portion { holder: source, count, is_partial: false }],
      target,
      max_steps,
    ) returns whole and whole == result
  }

  translate_all(history, [Portion { holder: source, count, is_partial: false }], target, max_steps)
}
