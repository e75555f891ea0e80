// The terms and lemmas that the proofs in closed.stet use.
part of closed

spec fn days_left(history: History, target: Date, id: HolderId) -> Int {
  if history.holders.get(id) is some(holder) {
    max(time.days_between(holder.start.date, target), 0)
  } else {
    0
  }
}

spec fn must_end_in(history: History, target: Date, id: HolderId, district: HolderId) -> Bool {
  every end: HolderId? {
    if could_end_in(history, target, id, end) { end == district }
  }
}

spec fn is_home(history: History, target: Date, id: HolderId, home: HolderId?) -> Bool {
  (home is none or could_end_in(history, target, id, home)) and every district: HolderId {
    (home == district) == must_end_in(history, target, id, district)
  }
}

spec fn are_district_homes(history: History, target: Date, homes: DistrictHomes) -> Bool {
  every id, home in homes { is_home(history, target, id, home) }
}

// Whatever a district in `reached` could pass to is there too, or is waiting.
spec fn is_explored(
  history: History,
  target: Date,
  reached: Set<HolderId>,
  waiting: [HolderId],
) -> Bool {
  every id in reached {
    every part: HolderId {
      if could_pass_to(history, target, id, part) { reached.has(part) or waiting.has(part) }
    }
  }
}

proof fn has_every_end(
  history: History,
  target: Date,
  reached: Set<HolderId>,
  id: HolderId,
  end: HolderId,
) {
  require is_explored(history, target, reached, []) and reached.has(id)
  decreases days_left(history, target, id)
  claim if could_end_in(history, target, id, end) { reached.has(end) }

  prove every part: HolderId {
    if could_pass_to(history, target, id, part) and could_end_in(history, target, part, end) {
      reached.has(end)
    }
  } by {
    has_every_end(history, target, reached, part, end)
  }
}
