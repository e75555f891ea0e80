// Turns generated plans into the rows of a valid history, with every kind of change at both levels.
import ./history { Change, Level }
import ./model { Line, World, Year, after, codes_of, successors, unit_of }

// With so few codes, they're reused all the time, and facilities and districts share them. They
// differ by case and by a leading zero, and don't sort as numbers.
pub const codes: List<Text> = ["2", "10", "02", "a", "A"]

pub type Pick = Int where 0 <= it <= 4  // a position in `codes`
type Weight = Int where 0 <= it <= 9
data Move { from: Pick, to: Pick, share: Weight, back_share: Weight }

// What's tried at one level in one year. Whatever wouldn't be valid is dropped or completed.
data Changes {
  closings: List<Pick>,
  moves: List<Move>,
  openings: List<Pick>,
  lacks_shares: Pick,  // the code whose split or merger has no shares
}

// A district's name is new, or is one from the year before: its own code's, which may be put in
// capitals, or any code's.
type Naming = new | kept | capitalized | taken_from(Pick)

// `namings` picks the name for each district code that gets a row, and `homes` picks the district
// for each facility code that does.
pub type Plan { districts: Changes, facilities: Changes, namings: [Naming; 5], homes: [Pick; 5] }

fn pick_of(code: Str) -> Int { codes.find(code) else panic("it's a code") }

fn valid_moves(changes: Changes, in_use: [Text]) -> List<Move> {
  var moves = List<Move>()
  for move in changes.moves {
    is_new = not moves.any(other => other.from == move.from and other.to == move.to)
    if in_use.has(codes[move.from]) and is_new { moves.push(move) }
  }

  for move in copy moves {
    if in_use.has(codes[move.to]) and not moves.any(other => other.from == move.to) {
      moves.push(Move { from: move.to, to: move.to, share: 1, back_share: 1 })
    }
  }

  moves
}

fn line_of(move: Move, moves: [Move], level: Level, lacks_shares: Pick) -> Line {
  exits = moves.filter(other => other.from == move.from)
  entries = moves.filter(other => other.to == move.to)
  var line = Line { level, change: :rename, from: codes[move.from], to: codes[move.to] }
  if entries.size > 1 {
    line.change = :merge
    if move.to != lacks_shares and entries.any(other => other.back_share > 0) {
      line.back_share = move.back_share
    }
  }

  if exits.size > 1 {
    line.change = :split
    if move.from != lacks_shares and exits.any(other => other.share > 0) { line.share = move.share }
  }

  line
}

// The lines have no names or districts yet. At least one code is in use after them.
fn lines_of(changes: Changes, level: Level, before: World) -> List<Line> {
  var in_use = codes_of(before, level), lines = List<Line>()
  for pick in changes.closings.first_items(1) {
    if in_use.size > 1 and in_use.find(codes[pick]) is some(at) {
      lines.push(Line { level, change: :close, from: in_use.remove(at) })
    }
  }

  moves = valid_moves(changes, in_use)
  for move in moves {
    lines.push(line_of(move, moves, level, changes.lacks_shares))
    in_use.retain(code => code != codes[move.from])
  }

  for move in moves { in_use.push_unique(codes[move.to]) }
  for pick in changes.openings {
    if not in_use.has(codes[pick]) {
      lines.push(Line { level, change: :open, to: codes[pick] })
      in_use.push(codes[pick])
    }
  }

  lines
}

fn earlier_name(naming: Naming, code: Str, before: World) -> Text? {
  match naming {
    :new => none
    :kept => unit_of(before, :district, code)?.name
    :capitalized => unit_of(before, :district, code).map(unit => unit.name.upper_ascii())
    :taken_from(pick) => unit_of(before, :district, codes[pick])?.name
  }
}

fn realize(plan: Plan, before: World, number: Int) -> List<Line> {
  var lines = lines_of(plan.districts, :district, before)
  for edit line in lines {
    code = line.to else continue
    line.name =
      earlier_name(plan.namings[pick_of(code)], code, before) else "district {code} of {number}"
  }

  districts = codes_of(model.applied(before, lines), :district)
  lines.append(lines_of(plan.facilities, :facility, before))
  for (level, code), unit in before {
    has_line = lines.any(line => line.level == level and line.from == code)
    if unit.district is some(district)
        and not has_line
        and model.heir(district, before, lines) is none {
      lines.push(Line { level, change: :transfer, from: code, to: code })
    }
  }

  lines.map(bare => {
    if bare.level is :district { return bare }
    code = bare.to else return bare
    home = districts[plan.homes[pick_of(code)] % districts.size]
    var line = Line { ..bare, name: "facility {code} of {number}", district: home }
    if unit_of(before, :facility, line.from)?.district is some(district) {
      if line.change is :rename and not successors(district, lines).has(home) {
        line.change = :transfer
      }
    }

    line
  })
}

pub fn years_of(plans: [Plan]) -> List<Year> {
  var openings = List<Line>()
  for i, code in codes.first_items(4) {
    district = codes[i % 3]
    if i < 3 {
      openings.push(Line { level: :district, change: :open, to: code, name: "Old {i}" })
    }

    openings.push(Line { level: :facility, change: :open, to: code, name: "First {i}", district })
  }

  var years: List<Year> = [after(World(), openings)]
  for plan in plans {
    before = years[years.size - 1].world
    years.push(after(before, realize(plan, before, years.size)))
  }

  years
}

// Every way to get one cell of `line` wrong, with `pick` as the wrong code.
fn variants_of(line: Line, pick: Pick) -> List<Line> {
  var variants: List<Line> = [
    Line { ..line, level: if line.level is :district { :facility } else { :district } },
  ]
  for change in Change.all { variants.push(Line { ..line, change }) }
  for text in [none, some(codes[pick])] {
    variants.push(Line { ..line, from: text })
    variants.push(Line { ..line, to: text })
    variants.push(Line { ..line, name: text })
    variants.push(Line { ..line, district: text })
  }

  for share in [none, some(0), some(7)] {
    variants.push(Line { ..line, share })
    variants.push(Line { ..line, back_share: share })
  }

  variants.filter(variant => variant != line)
}

// Copies of `lines`, each with one slip in the line at `at`. Some of them are still valid.
pub fn slips_in(lines: [Line], at: Int, pick: Pick) -> List<List<Line>> {
  line = lines[at]
  others = lines[..at] + lines[at + 1..]
  var slips: List<List<Line>> = [others, lines + [line]]
  for variant in variants_of(line, pick) {
    slips.push(others + [variant])
    if variant.from != line.from or variant.to != line.to { slips.push(lines + [variant]) }
  }

  // The whole change is left out, or has no shares but 0.
  slips.push(lines.filter(other => other.level != line.level or other.from != line.from))
  slips.push(lines.map(other => Line { ..other, share: other.share.map(_ => 0) }))
  slips.push(lines.map(other => Line { ..other, back_share: other.back_share.map(_ => 0) }))
  slips
}
