// Lays out a report's totals as pages, each of which fits in a datagram.
import json { Json }
import time { Date }
import ./history { History, Level }
import ./parts { Part, shown }
import ./pieces { Whole }
import ./totals { Overflow, Rejection, Totals }
import ./translate { Count, Portion }

// One page's share of each list.
pub data Lists is Json {
  matches: List<Part>,
  unmatched: List<Part>,
  unresolved: List<Part>,
  rejected: List<Rejection>,
  districts: List<Part>?,  // in a report of facilities
}

// All that an answer depends on, apart from its report.
pub data Question { target: Date, include_closed: Bool }

// The whole answer to one question about one report.
pub data ReportAnswer {
  question: Question,
  level: Level,
  total: Count,
  is_resolved: Bool,
  pages: List<Lists>,
}

// An entry doesn't fit even on a page by itself.
pub data Oversized {}

type Entry =
  | matched(Part)
  | unmatched(Part)
  | unresolved(Part)
  | rejected(Rejection)
  | district(Part)

// What a page's lists add up to. The districts only repeat those amounts.
pub spec fn listed(page: Lists) -> Int {
  shown(page.matches)
    + shown(page.unmatched)
    + shown(page.unresolved)
    + totals.set_aside(page.rejected)
}

spec fn Entry.amount(self) -> Int {
  match self {
    :matched(part) | :unmatched(part) | :unresolved(part) =>
      (part.amount.value.count else 0) + (part.amount.value.at_least else 0)
    :rejected(rejection) => rejection.count
    :district(_) => 0
  }
}

// The bytes that this adds to a page, with its comma.
fn Entry.size(self) -> Size {
  written = match self {
    :matched(part) | :unmatched(part) | :unresolved(part) | :district(part) => json.encode(part)
    :rejected(rejection) => json.encode(rejection)
  }

  written.size + 1
}

pub fn Lists.empty(has_districts: Bool) -> Lists {
  Lists {
    matches: [],
    unmatched: [],
    unresolved: [],
    rejected: [],
    districts: if has_districts { some([]) } else { none },
  }
}

fn Lists.add(edit self, take entry: Entry) {
  claim listed(self) == listed(old self) + (old entry).amount()

  match take entry {
    :matched(part) => @matches.push(part)
    :unmatched(part) => @unmatched.push(part)
    :unresolved(part) => @unresolved.push(part)
    :rejected(rejection) => @rejected.push(rejection)
    :district(part) => (@districts else panic("this report has districts")).push(part)
  }
}

fn part_of(history: History, target: Date, portion: Portion) -> Part {
  parts.part(history, target, portion.holder, parts.amount_of(portion))
}

// An unmatched or unresolved entry, with the district that it's counted in, if any.
fn stopped_part(history: History, target: Date, found: Totals, portion: Portion) -> Part {
  district = if found.districts is some(known) {
    known.counted_in.get(portion.holder)
  } else {
    none
  }

  Part {
    ..part_of(history, target, portion),
    counted_in: district.map(id => history.holders[id].code),
  }
}

spec fn amount_in(entries: [Entry]) -> Int { entries.sum(entry => entry.amount()) }

fn entries_of(history: History, target: Date, found: Totals) -> List<Entry> {
  claim amount_in(result)
    == translate.total(found.matches)
      + translate.total(found.unmatched)
      + translate.total(found.unresolved)
      + totals.set_aside(found.rejected)

  matches = found.matches.map(portion => Entry.matched(part_of(history, target, portion)))
  unmatched =
    found.unmatched.map(portion => Entry.unmatched(stopped_part(history, target, found, portion)))
  unresolved =
    found.unresolved.map(portion => Entry.unresolved(stopped_part(history, target, found, portion)))
  rejected = found.rejected.map(rejection => Entry.rejected(rejection))
  sums = (found.districts?.sums else []).map(sum => Entry.district(part_of(history, target, sum)))
  prove amount_in(matches) == translate.total(found.matches)
  prove amount_in(unmatched) == translate.total(found.unmatched)
  prove amount_in(unresolved) == translate.total(found.unresolved)
  prove amount_in(rejected) == totals.set_aside(found.rejected)
  prove amount_in(sums) == 0
  matches + unmatched + unresolved + rejected + sums
}

// Fills each page in turn with up to `room` bytes of entries. There's always at least one.
fn pages_of(entries: [Entry], empty: Lists, room: Int) -> List<Lists> {
  proved require listed(empty) == 0
  claim if succeeds { result.size > 0 and result.sum(listed) == amount_in(entries) }

  var pages = List<Lists>(), page = empty, used = 0
  for entry in entries {
    size = entry.size()
    if size > room { fail Oversized {} }
    if used + size > room {
      pages.push(replace(edit page, empty))
      used = 0
    }

    page.add(entry)
    used += size
  }

  pages.push(page)
  pages
}

pub fn answer_of(history: History, report: Whole, question: Question, room: Int) -> ReportAnswer {
  // Over all the pages, the lists add up to the total, which is the sum of all the rows.
  claim if succeeds {
    result.total == totals.sent(report.pieces) and result.pages.sum(listed) == result.total
  }

  claim (fails Overflow(_)) == (totals.sent(report.pieces) > Int.max_value())

  Question { target, include_closed } = question
  found = totals.totals_of(history, report.level, report.pieces, target, include_closed)
  empty = Lists.empty(has_districts: found.districts is not none)
  ReportAnswer {
    question,
    level: report.level,
    total: found.total,
    is_resolved: found.unresolved.is_empty() and found.rejected.is_empty(),
    pages: pages_of(entries_of(history, target, found), empty, room),
  }
}
