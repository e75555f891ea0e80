// Why a request can be refused, and what its sender is told.
//
// To refuse a request, fail with a Cause. `protocol.respond` makes that the reply.
import json { Json }
import ./sources { NoSource }

pub type Cause =
  | malformed(fault: Text)
  | past_last_page(last: Int)
  | no_source(NoSource)
  | long_request(limit: Int)
  | long_code_answer
  | long_page_entry
  | large_total
  | conflict
  | full
  | unknown_report
  | incomplete(missing: List<Int>)

// What a tool sees of a cause. Several causes may share one.
pub type ErrorKind =
  | bad_request
  | unknown_code
  | not_in_use
  | ambiguous_code
  | too_large
  | conflict
  | full
  | unknown_report
  | incomplete

table error_for(cause: Cause) -> ErrorKind {
  :malformed(_)               => :bad_request
  :past_last_page(_)          => :bad_request
  :no_source(:unknown_code)   => :unknown_code
  :no_source(:not_in_use)     => :not_in_use
  :no_source(:ambiguous_code) => :ambiguous_code
  :long_request(_)            => :too_large
  :long_code_answer           => :too_large
  :long_page_entry            => :too_large
  :large_total                => :too_large
  :conflict                   => :conflict
  :full                       => :full
  :unknown_report             => :unknown_report
  :incomplete(_)              => :incomplete
}

fn message_for(cause: Cause) -> Text {
  match cause {
    :malformed(fault) => "the request isn't valid: {fault}"
    :past_last_page(last) => "the last page is {last}"
    :no_source(:unknown_code) => "the history doesn't have this code"
    :no_source(:not_in_use) => "this code wasn't in use on that date"
    :no_source(:ambiguous_code) =>
      "a facility and a district both had this code on that date, so give a level"
    :long_request(limit) =>
      "a request can't be over {limit.with_commas()} bytes, including its token"
    :long_code_answer => "the answer doesn't fit in a datagram, so try a nearer target date"
    :long_page_entry => "a name or a code in the answer doesn't fit in a datagram"
    :large_total => "this report's counts add up to over 2^63 - 1"
    :conflict => "this piece differs from the stored one, or from the report's level or pieces"
    :full => "the server holds all the pieces that it can, so try again later"
    :unknown_report => "there's no report of this name from your address, or it has been forgotten"
    :incomplete(_) => "some of this report's pieces are still to come"
  }
}

pub data Refusal is Json { id: Int?, error: ErrorKind, message: Text, missing: List<Int>? }

pub fn Refusal.new(id: Int?, cause: Cause) -> Refusal {
  Refusal {
    id,
    error: error_for(cause),
    message: message_for(cause),
    missing: if cause is :incomplete(missing) { missing } else { none },
  }
}
