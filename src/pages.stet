// Lays out a report's totals as pages, each of which fits in a datagram.
import json { Json }
import time { Date }
import ./history { History, Level }
import ./protocol { Part }
import ./reports { Whole }
import ./totals { Rejection, Totals }
import ./translate { Count, Portion }

// One page's share of each list.
pub data Lists is Json {
  matches: List<Part>,
  unmatched: List<Part>,
  unresolved: List<Part>,
  rejected: List<Rejection>,
  districts: List<Part>?,  // in a report of facilities
}

// The whole answer about one report and one target date.
pub data Answer { target: Date, level: Level, total: Count, is_resolved: Bool, pages: List<Lists> }

// An entry doesn't fit even on a page by itself.
pub data Oversized {}

type Entry =
  | matched(Part)
  | unmatched(Part)
  | unresolved(Part)
  | rejected(Rejection)
  | district(Part)

// The bytes that this adds to a page, with its comma.
fn Entry.size(self) -> Size {
  written = match self {
    :matched(part) | :unmatched(part) | :unresolved(part) | :district(part) => json.encode(part)
    :rejected(rejection) => json.encode(rejection)
  }

  written.size + 1
}

pub fn Lists.empty(has_districts: Bool) -> Lists {
  Lists {
    matches: [],
    unmatched: [],
    unresolved: [],
    rejected: [],
    districts: if has_districts { some([]) } else { none },
  }
}

fn Lists.add(edit self, take entry: Entry) {
  match take entry {
    :matched(part) => @matches.push(part)
    :unmatched(part) => @unmatched.push(part)
    :unresolved(part) => @unresolved.push(part)
    :rejected(rejection) => @rejected.push(rejection)
    :district(part) => (@districts else panic("this report has districts")).push(part)
  }
}

fn part_of(history: History, target: Date, portion: Portion) -> Part {
  protocol.part(history, target, portion.holder, protocol.amount_of(portion))
}

fn unresolved_part(history: History, target: Date, found: Totals, portion: Portion) -> Part {
  district = if found.districts is some(known) {
    known.counted_in.get(portion.holder)
  } else {
    none
  }

  Part {
    ..part_of(history, target, portion),
    counted_in: district.map(id => history.holders[id].code),
  }
}

fn entries_of(history: History, target: Date, found: Totals) -> List<Entry> {
  found.matches.map(portion => Entry.matched(part_of(history, target, portion)))
    + found.unmatched.map(portion => Entry.unmatched(part_of(history, target, portion)))
    + found.unresolved.map(
      portion => Entry.unresolved(unresolved_part(history, target, found, portion))
    )
    + found.rejected.map(rejection => Entry.rejected(rejection))
    + (found.districts?.sums else []).map(sum => Entry.district(part_of(history, target, sum)))
}

// Fills each page in turn with up to `room` bytes of entries. There's always at least one.
fn pages_of(history: History, target: Date, found: Totals, room: Int) -> List<Lists> {
  empty = Lists.empty(has_districts: found.districts is not none)
  var pages = List<Lists>(), page = empty, used = 0
  for entry in entries_of(history, target, found) {
    size = entry.size()
    if size > room { fail Oversized {} }
    if used + size > room {
      pages.push(replace(edit page, empty))
      used = 0
    }

    page.add(entry)
    used += size
  }

  pages.push(page)
  pages
}

pub fn answer_of(history: History, report: Whole, target: Date, room: Int) -> Answer {
  found = totals.totals_of(history, report.level, report.pieces, target)
  Answer {
    target,
    level: report.level,
    total: found.total,
    is_resolved: found.unresolved.is_empty() and found.rejected.is_empty(),
    pages: pages_of(history, target, found, room),
  }
}
