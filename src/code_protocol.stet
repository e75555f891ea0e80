// The replies to requests about one code.
import format { Flat }
import json { Json }
import time { Date }
import ./history { Change, History, HolderId, Level, Share }
import ./parts { Amount, Part, Place, amount_of, part, place, shown }
import ./refusals { Cause, ErrorKind, Refusal }
import ./requests { CodeRequest, max_datagram_size }
import ./sources { find_source, has_no_source }
import ./translate { Portion, Step, TooManySteps, Translation }

pub data Passage is Json {
  date: Date,
  change: Change,
  from: Place,
  to: Place,
  share: Share?,
  amount: Flat<Amount>,
}

pub data CodeAnswer is Json {
  id: Int?,
  level: Level,
  source: Place,
  matches: List<Part>,
  unmatched: List<Part>,
  unresolved: List<Part>,
  changes: List<Passage>,
}

pub type CodeReply = resolved(CodeAnswer) | unresolved(CodeAnswer)
pub CodeReply is Json { tag = :member("status") }

fn amount(request: CodeRequest, portion: Portion) -> Amount {
  if request.count is none { Amount { count: none, at_least: none } } else { amount_of(portion) }
}

fn parts_of(history: History, request: CodeRequest, portions: [Portion]) -> List<Part> {
  claim if request.count is not none { shown(result) == translate.total(portions) }
  claim are_parts(history, request, portions, result)

  portions.map(
    portion => part(history, request.target_date, portion.holder, amount(request, portion))
  )
}

fn passage(history: History, request: CodeRequest, step: Step) -> Passage {
  Passage {
    date: step.date,
    change: step.change,
    from: place(history, step.from),
    to: place(history, step.to.holder),
    share: step.share,
    amount: Flat { value: amount(request, step.to) },
  }
}

spec fn is_place(history: History, id: HolderId, written: Place) -> Bool {
  history.holders.get(id) is some(holder)
    and written.code == holder.code
    and written.name == holder.name
    and if holder.district is some(at) {
      history.holders.get(at) is some(district)
        and written.district == district.code
        and written.district_name == district.name
    } else {
      written.district is none and written.district_name is none
    }
}

spec fn is_amount(request: CodeRequest, portion: Portion, written: Amount) -> Bool {
  (written.count is not none) == (request.count is not none and not portion.is_partial)
    and (written.at_least is not none) == (request.count is not none and portion.is_partial)
    and (written.count else written.at_least else portion.count) == portion.count
}

spec fn are_parts(
  history: History,
  request: CodeRequest,
  portions: [Portion],
  parts: [Part],
) -> Bool {
  parts.size == portions.size and every i, portion in portions {
    is_place(history, portion.holder, parts[i].place.value)
      and is_amount(request, portion, parts[i].amount.value)
  }
}

spec fn is_passage(history: History, request: CodeRequest, step: Step, written: Passage) -> Bool {
  written.date == step.date
    and written.change == step.change
    and written.share == step.share
    and is_place(history, step.from, written.from)
    and is_place(history, step.to.holder, written.to)
    and is_amount(request, step.to, written.amount.value)
}

spec fn is_answer(
  history: History,
  request: CodeRequest,
  found: Translation,
  written: CodeAnswer,
) -> Bool {
  are_parts(history, request, found.matches, written.matches)
    and are_parts(history, request, found.unmatched, written.unmatched)
    and are_parts(history, request, found.unresolved, written.unresolved)
    and written.changes.size == found.steps.size
    and every i, step in found.steps { is_passage(history, request, step, written.changes[i]) }
}

spec fn was_in_use(history: History, level: Level, code: Str, date: Date) -> Bool {
  any holder in history.holders {
    holder.level == level and holder.code == code and holder.is_in_use(date)
  }
}

// A request is only refused for its code, or for a translation that takes too many steps.
spec fn is_refusable(history: History, request: CodeRequest, error: ErrorKind) -> Bool {
  CodeRequest { code, level, date, .. } = request
  match error {
    :unknown_code => has_no_source(history, code, level, date, :unknown_code)
    :not_in_use => has_no_source(history, code, level, date, :not_in_use)
    :ambiguous_code => has_no_source(history, code, level, date, :ambiguous_code)
    :too_large => find_source(history, code, level, date) returns asked
      and translate.translate(
        history,
        asked,
        request.target_date,
        request.count else 0,
      ) fails TooManySteps(_)
    else => false
  }
}

fn answer(history: History, request: CodeRequest) -> CodeAnswer fails Cause {
  claim if succeeds and request.count is some(count) {
    shown(result.matches) + shown(result.unmatched) + shown(result.unresolved) == count
  }

  claim if fails cause {
    is_refusable(history, request, Refusal(request.id, cause).error)
  }

  // It shows all that was found from the holder that was asked for, and nothing else.
  claim if succeeds {
    find_source(history, request.code, request.level, request.date) returns asked
      and is_place(history, asked, result.source)
      and translate.translate(
        history,
        asked,
        request.target_date,
        request.count else 0,
      ) returns whole
      and is_answer(history, request, whole, result)
  }

  // No match has a code, or a district's code, that wasn't in use on the target date.
  claim if succeeds {
    every each in result.matches {
      (any level: Level {
        was_in_use(history, level, each.place.value.code, request.target_date)
      })
        and if each.place.value.district is some(code) {
          was_in_use(history, :district, code, request.target_date)
        }
    }
  }

  source = find_source(history, request.code, request.level, request.date) catch why {
    fail :no_source(why)
  }

  found = translate.translate(
    history,
    source,
    request.target_date,
    request.count else 0,
  ) catch TooManySteps(_) {
    fail :long_code_answer
  }

  CodeAnswer {
    id: request.id,
    level: history.holders[source].level,
    source: place(history, source),
    matches: parts_of(history, request, found.matches),
    unmatched: parts_of(history, request, found.unmatched),
    unresolved: parts_of(history, request, found.unresolved),
    changes: found.steps.map(step => passage(history, request, step)),
  }
}

fn reply_to(history: History, request: CodeRequest) -> CodeReply fails Cause {
  claim if answer(history, request) returns whole {
    succeeds
      and result
        == if whole.unresolved.is_empty() {
          CodeReply.resolved(whole)
        } else {
          CodeReply.unresolved(whole)
        }
  } else {
    fails cause and is_refusable(history, request, Refusal(request.id, cause).error)
  }

  found = answer(history, request)
  if found.unresolved.is_empty() { :resolved(found) } else { :unresolved(found) }
}

pub fn respond(history: History, request: CodeRequest) -> Text fails Cause {
  claim if reply_to(history, request) fails cause { fails given and given == cause }
  claim if fails cause {
    cause is :long_code_answer or is_refusable(history, request, Refusal(request.id, cause).error)
  }

  reply = json.encode(reply_to(history, request))
  if reply.size > max_datagram_size { fail :long_code_answer }
  reply
}
