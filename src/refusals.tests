// What each refusal says.
import ./client { code_request, piece, question, refusal_in, send }
import ./fixtures { sample }
import ./history { History }
import ./reports { Reports, Store }

with Reports = Store()

// The error and the message that `request` gets.
fn told(request: Str, history: History = sample()) -> Text {
  refusal = refusal_in(send(request, history))
  "{refusal.error}: {refusal.message}"
}

test "each cause of too_large has a message of its own" {
  history = sample("2001-01-01,district,open,,D9,{"n".repeat(66_000)},,,")
  request = code_request("D9", "2001-01-01", "2001-01-01")
  expect told(request.pad_end(4097))
    == "too_large: a request can't be over 4,096 bytes, including its token"
  expect told(request, history)
    == "too_large: the answer doesn't fit in a datagram, so try a nearer target date"

  _ = send(piece("a", "D9 2001-01-01 1", level: :district))
  expect told(question("a", "2001-01-01"), history)
    == "too_large: a name or a code in the answer doesn't fit in a datagram"

  _ = send(piece("b", "F100 2008-01-01 {Int.max_value()}, F101 2008-01-01 1"))
  expect told(question("b", "2001-01-01"))
    == "too_large: this report's counts add up to over 2^63 - 1"
}

test "a request for a page past the end is told which is the last" {
  _ = send(piece("a", "F100 2008-01-01 1"))
  expect told(question("a", "2020-01-01", 2)) == "bad_request: the last page is 1"
}
