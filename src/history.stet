// Who held each code and when, and the changes that link one holder to the next.
import time { Date }

pub type Level = district | facility
pub type HolderId = Size  // a position in History.holders

// No row of a file says `district_change`. It happens to a facility whose district changes.
pub type Change = open | close | rename | transfer | merge | split | district_change

// A weight, such as a percentage or a population. Only its ratio to the others matters.
pub type Share = Int where it >= 0

pub data Link { change: Change, other: HolderId }

// One end of a holder's time, with links to the holders on the other side of it. An opening and a
// closing have no links. `shares` has one share for each link, or is empty if none were recorded.
pub data Boundary { date: Date, links: List<Link>, shares: List<Share> }
  where shares.is_empty() or (shares.size == links.size and shares.any(share => share > 0))

// A facility or a district, for as long as it stays unchanged. Holders refer to each other by id
// and never by code, since a code can be reused.
pub data Holder {
  level: Level,
  code: Text,
  name: Text,
  district: HolderId?,  // where a facility is
  start: Boundary,
  end: Boundary? = none,
}

// A change takes effect at the start of its day.
pub fn Holder.is_in_use(self, date: Date) -> Bool {
  @start.date <= date and not (@end is some(end) and end.date <= date)
}

// Returns the end of this holder's time that lies toward `date`, or none if it's in use then.
pub fn Holder.boundary_toward(self, date: Date) -> read Boundary? {
  claim (result is none) == @is_in_use(date)

  if date < @start.date { return @start }
  if @end is some(end) and end.date <= date { return end }
  none
}

// The first of a district's successors that's its only one, or has both its code and its name.
pub spec fn heir_in(holders: [Holder], district: Holder) -> HolderId? {
  links = (try district.end).links
  links.first_where(
    link => links.size == 1
      or (holders.get(link.other) is some(part)
        and part.code == district.code
        and part.name == district.name)
  )?.other
}

// Where a district's facilities go if no row moves them: to its only successor, or to the part of
// it that keeps its code and its name. The code alone may have been given to a neighbor.
pub fn heir_of(holders: [Holder], district: HolderId) -> HolderId? {
  claim result == heir_in(holders, holders[district])

  holder = holders[district]
  links = (try holder.end).links
  if links.size == 1 { return links[0].other }
  links.first_where(link => {
    successor = holders[link.other]
    successor.code == holder.code and successor.name == holder.name
  })?.other
}

// A code has one holder at a time, at each level.
pub spec fn are_apart(holders: [Holder]) -> Bool {
  every j, later in holders {
    every i in 0..j {
      if holders[i].level == later.level and holders[i].code == later.code {
        holders[i].end is some(end) and end.date <= later.start.date
      }
    }
  }
}

// A holder lasts for at least a day, and is only linked to those that end as it begins, or begin as
// it ends.
pub spec fn is_in_sequence(holders: [Holder], holder: Holder) -> Bool {
  (every link in holder.start.links {
    holders.get(link.other) is some(earlier) and earlier.end?.date == holder.start.date
  })
    and if holder.end is some(end) {
      holder.start.date < end.date and every link in end.links {
        holders.get(link.other) is some(later) and later.start.date == end.date
      }
    }
}

// A facility's district is in use for as long as the facility is.
pub spec fn is_housed(holders: [Holder], holder: Holder) -> Bool {
  if holder.district is some(id) {
    holders.get(id) is some(district)
      and district.level is :district
      and district.start.date <= holder.start.date
      and if district.end is some(limit) { holder.end is some(end) and end.date <= limit.date }
  }
}

pub spec fn is_consistent(holders: [Holder]) -> Bool {
  are_apart(holders) and every holder in holders {
    is_in_sequence(holders, holder)
      and is_housed(holders, holder)
      and (holder.district is none) == (holder.level is :district)
  }
}

// The holders that each code has had at one level, from the earliest to the latest.
type Index = Map<Text, List<HolderId>>

spec fn is_index(index: Index, holders: [Holder], level: Level) -> Bool {
  (every code, ids in index {
    ids.size > 0 and every j, id in ids {
      id < holders.size
        and holders[id].code == code
        and holders[id].level == level
        and every i in 0..j { ids[i] < id }
    }
  })
    and every id, holder in holders {
      if holder.level == level { index.get(holder.code) is some(ids) and ids.has(id) }
    }
}

fn index_of(holders: [Holder], level: Level) -> Index {
  claim is_index(result, holders, level)

  var index = Index()
  for id, holder in holders {
    invariant is_index(index, holders[..id], level)

    if holder.level == level { index.get_or_insert(holder.code, []).push(id) }
  }

  index
}

pub type History { pub readonly holders: List<Holder>, districts: Index, facilities: Index }
  claim is_consistent(@holders)
  claim is_index(@districts, @holders, :district) and is_index(@facilities, @holders, :facility)

pub fn History.new(take holders: List<Holder>) -> History {
  proved require is_consistent(holders)
  claim result.holders == old holders

  districts = index_of(holders, :district)
  facilities = index_of(holders, :facility)
  History { holders, districts, facilities }
}

pub fn History.has_code(self, code: Str) -> Bool {
  claim result == any holder in @holders { holder.code == code }

  @districts.has(code) or @facilities.has(code)
}

// This is a binary search, since it's made for each row of a report.
fn History.holder_on(self, level: Level, code: Str, date: Date) -> HolderId? {
  claim every id: HolderId {
    (result == id)
      == (@holders.get(id) is some(holder)
        and holder.level == level
        and holder.code == code
        and holder.is_in_use(date))
  }

  index: read Index = if level is :district { @districts } else { @facilities }
  ids = index.get(code) else return none

  // A code's holders begin in the order of their ids.
  prove every j, id in ids {
    every i in 0..j {
      @holders[ids[i]].end is some(end)
        and @holders[ids[i]].start.date < end.date <= @holders[id].start.date
    }
  }

  begun = ids.partition_point(id => @holders[id].start.date <= date)
  latest = try ids.get(begun - 1)
  if @holders[latest].is_in_use(date) { latest } else { none }
}

// A facility and a district may have the same code, so there can be two.
pub fn History.holders_on(self, code: Str, date: Date) -> List<HolderId> {
  claim every id: HolderId {
    result.has(id)
      == (@holders.get(id) is some(holder) and holder.code == code and holder.is_in_use(date))
  }

  claim every j, id in result {
    every i in 0..j { result[i] < id }
  }

  match (@holder_on(:district, code, date), @holder_on(:facility, code, date)) {
    (some(district), some(facility)) => [min(district, facility), max(district, facility)]
    (some(only), none) | (none, some(only)) => [only]
    (none, none) => []
  }
}
