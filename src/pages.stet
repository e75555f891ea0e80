// Lays out a report's totals as pages, each of which fits in a datagram.
import json { Json }
import time { Date }
import ./history { History }
import ./protocol { Part }
import ./totals { Rejection, Totals }
import ./translate { Portion }

// One page's share of each list.
pub data Lists is Json {
  matches: List<Part>,
  unmatched: List<Part>,
  unresolved: List<Part>,
  rejected: List<Rejection>,
}

// An entry doesn't fit even on a page by itself.
pub data Oversized {}

type Entry = matched(Part) | unmatched(Part) | unresolved(Part) | rejected(Rejection)

// The bytes that this adds to a page, with its comma.
fn Entry.size(self) -> Size {
  written = match self {
    :matched(part) | :unmatched(part) | :unresolved(part) => json.encode(part)
    :rejected(rejection) => json.encode(rejection)
  }

  written.size + 1
}

pub fn Lists.empty() -> Lists {
  Lists { matches: [], unmatched: [], unresolved: [], rejected: [] }
}

fn Lists.add(edit self, take entry: Entry) {
  match take entry {
    :matched(part) => @matches.push(part)
    :unmatched(part) => @unmatched.push(part)
    :unresolved(part) => @unresolved.push(part)
    :rejected(rejection) => @rejected.push(rejection)
  }
}

fn part_of(history: History, target: Date, portion: Portion) -> Part {
  protocol.part(history, target, portion.holder, protocol.amount_of(portion))
}

fn entries_of(history: History, target: Date, totals: Totals) -> List<Entry> {
  totals.matches.map(portion => Entry.matched(part_of(history, target, portion)))
    + totals.unmatched.map(portion => Entry.unmatched(part_of(history, target, portion)))
    + totals.unresolved.map(portion => Entry.unresolved(part_of(history, target, portion)))
    + totals.rejected.map(rejection => Entry.rejected(rejection))
}

// Fills each page in turn with up to `room` bytes of entries. There's always at least one.
pub fn pages_of(history: History, target: Date, totals: Totals, room: Int) -> List<Lists> {
  var pages = List<Lists>(), page = Lists.empty(), used = 0
  for entry in entries_of(history, target, totals) {
    size = entry.size()
    if size > room { fail Oversized {} }
    if used + size > room {
      pages.push(replace(edit page, Lists.empty()))
      used = 0
    }

    page.add(entry)
    used += size
  }

  pages.push(page)
  pages
}
