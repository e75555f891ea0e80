// Finds the facility or district that a code stood for on a date, which is where its count starts.
import time { Date }
import ./history { History, Holder, HolderId, Level }

pub type NoSource = unknown_code | not_in_use | ambiguous_code

spec fn is_asked_for(holder: Holder, code: Str, level: Level?, date: Date) -> Bool {
  holder.code == code and holder.is_in_use(date) and (level is none or level == holder.level)
}

// Whether `why` says truly why no one holder fits.
pub spec fn has_no_source(
  history: History,
  code: Str,
  level: Level?,
  date: Date,
  why: NoSource,
) -> Bool {
  is_known = any holder in history.holders { holder.code == code }
  match why {
    :unknown_code => not is_known
    :not_in_use => is_known
      and every holder in history.holders { not is_asked_for(holder, code, level, date) }
    :ambiguous_code => every each: Level {
      any holder in history.holders {
        is_asked_for(holder, code, level, date) and holder.level == each
      }
    }
  }
}

// With no `level`, the holder may be at either.
pub fn find_source(history: History, code: Str, level: Level?, date: Date) -> HolderId
    fails NoSource {
  claim if succeeds {
    history.holders[result].code == code and history.holders[result].is_in_use(date)
  }

  // No other holder fits, and one that fits is found unless a level is needed.
  claim if succeeds {
    every id, holder in history.holders {
      is_asked_for(holder, code, level, date) == (id == result)
    }
  }

  claim if fails why { has_no_source(history, code, level, date, why) }

  if not history.has_code(code) { fail :unknown_code }
  found =
    history.holders_on(code, date).filter(id => level is none or level == history.holders[id].level)

  // Two holders of one code on one date can't be at the same level. This step saves a long search.
  prove if found.size > 1 {
    history.holders[found[0]].level != history.holders[found[1]].level
  }

  match found {
    [] => fail :not_in_use
    [only] => only
    else => fail :ambiguous_code
  }
}
