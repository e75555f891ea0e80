// Admits each datagram, and passes it to the module that answers its kind of request.
import addr { Addr }
import json { Json }
import ./code_protocol
import ./history { History }
import ./refusals { Cause, Refusal }
import ./report_protocol
import ./reports { Reports }
import ./requests { Envelope, envelope_of, max_request_size }
import ./tokens { Tokens }

pub data Challenge is Json { id: Int?, token: Text }

// The reply to a request of any kind that isn't carried out.
pub type Denial = refused(Refusal) | token_needed(Challenge)
pub Denial is Json { tag = :member("status") }

// Every reply begins like this, and no request does.
const reply_prefix = `{"status":`

// Anything else is ignored, or two servers could answer each other's refusals forever.
fn is_request(datagram: [u8]) -> Bool {
  datagram.trim_start().starts_with("\{") and not datagram.starts_with(reply_prefix)
}

fn carry_out(history: History, sender: Addr, envelope: Envelope) -> Text fails Cause {
  if envelope.datagram.size > max_request_size { fail :long_request(max_request_size) }
  match envelope.kind() {
    :code => code_protocol.respond(history, envelope.code_request())
    :piece => json.encode(report_protocol.store_piece(sender, envelope))
    :totals => json.encode(report_protocol.answer_totals(history, sender, envelope))
  }
}

// The reply to a request that has passed the token check. Every refusal is made here.
fn respond(history: History, sender: Addr, envelope: Envelope) -> Text {
  claim after code_protocol.respond(_, _) failed cause { Refusal.new(envelope.id, cause) called }

  carry_out(history, sender, envelope) catch cause {
    json.encode(Denial.refused(Refusal(envelope.id, cause)))
  }
}

// Returns what to send back to `sender`, if anything.
pub fn handle(
  history: History,
  tokens: Tokens,
  sender: Addr,
  now: Moment,
  datagram: [u8],
) -> Text? {
  claim if result is some(reply) {
    reply.size <= datagram.size or tokens.admits(sender, envelope_of(datagram).offered, now)
  }

  // Only the sender's own reports are read or changed, and only if the token check admits it.
  spec owner = sender.unmapped()
  spec is_admitted = tokens.admits(sender, envelope_of(datagram).offered, now)
  claim before Reports.note_request(report, _) { is_admitted and report.owner == owner }
  claim before Reports.add(report, _, _) { is_admitted and report.owner == owner }
  claim before Reports.find(report) { is_admitted and report.owner == owner }
  claim before Reports.keep_answer(report, _) { is_admitted and report.owner == owner }
  claim before Reports.kept_answer(report, _) { is_admitted and report.owner == owner }

  // A request that's too long stores nothing, and doesn't start a report's ten minutes again.
  claim if datagram.size > 4096 {
    Reports.add never called and Reports.note_request never called
  }

  if not is_request(datagram) { return none }
  envelope = envelope_of(datagram)
  if tokens.admits(sender, envelope.offered, now) { return respond(history, sender, envelope) }

  // Every valid request is long enough for one of these.
  for token in [tokens.issue(sender, now), tokens.issue_short(sender, now)] {
    challenge = json.encode(Denial.token_needed(Challenge { id: envelope.id, token }))
    if challenge.size <= datagram.size { return challenge }
  }

  none
}
