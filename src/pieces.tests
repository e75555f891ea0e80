// Sending a report's pieces, and whose they are.
import ./client {
  error_of, neighbor, piece, question, send, stored, stranger, summary, with_field, with_token,
}
import ./fixtures { sample }
import ./protocol
import ./reports { Reports, Store }
import ./tokens { Tokens }

with Reports = Store()

test "a piece is stored, and is the same piece with another id, token or layout" {
  request = piece("a", "F100 2008-01-01 1", 1, 2)
  expect send(request) == stored("2")
  expect send(with_field(request, `"id":7, "token":"x"`).replace("F100", `\u0046100`))
    == `{"status":"stored","id":7,"missing":[2]}`
  expect send(with_field(piece("a", "F100 2008-01-01 2", 1, 2), `"id":8`))
    .starts_with(`{"status":"refused","id":8,"error":"conflict"`)
}

test "a corrected report needs a new name, which may differ only by case" {
  first = "F200 2015-01-01 5"
  expect send(piece("a", first, 1, 2)) == stored("2")
  expect send(piece("a", "F202 2015-01-01 700", 2, 2)) == stored("")

  corrected = "F202 2015-01-01 70"
  expect send(piece("a", first, 1, 2)) == stored("")
  expect error_of(send(piece("a", corrected, 2, 2))) == :conflict
  expect send(piece("A", first, 1, 2)) == stored("2")
  expect send(piece("A", corrected, 2, 2)) == stored("")

  expect summary("a", "2020-01-01")[0] == "resolved 705"
  expect summary("A", "2020-01-01")[0] == "resolved 75"
}

test "two rows with the same values both count, and the order of a piece's rows matters" {
  twice = "F200 2015-01-01 5, F200 2015-01-01 5"
  expect send(piece("b", "{twice}, F202 2015-01-01 70")) == stored("")
  expect error_of(send(piece("b", "F202 2015-01-01 70, {twice}"))) == :conflict
  expect summary("b", "2020-01-01")[1] == "matches F200=10, F202=70"
}

test "nothing is stored without a needed token" {
  tokens = Tokens()
  now = Clock.now()
  forged = protocol.handle(sample(), tokens, stranger, now, piece("a", "F100 2008-01-01 1", 1, 2))
  expect forged is some(text) and text.starts_with(`{"status":"token_needed"`)

  real =
    with_field(piece("a", "F100 2008-01-01 1", 2, 3), "\"token\":\"{tokens.issue(stranger, now)}\"")
  expect protocol.handle(sample(), tokens, stranger, now, real) == stored("1,3")
}

test "an IPv4 address is the same sender when it's written as IPv6" {
  expect send(piece("a", "F100 2008-01-01 1", 1, 2)) == stored("2")
  expect send(piece("a", "F100 2008-01-01 1", 2, 2), sender: :v6(0, 0xffff_7f00_0001)) == stored("")
  expect send(piece("a", "F100 2008-01-01 1", 2, 2), sender: neighbor) == stored("1")
}

test "even the shortest request for totals is sent a token, in no more bytes than it had" {
  tokens = Tokens()
  now = Clock.now()
  bare = question(each("", "a", "ab", "abc"), "2020-01-01")
  request = each(bare, with_field(bare, `"id":-12`))
  reply = protocol.handle(sample(), tokens, stranger, now, request) else ""
  expect 0 < reply.size <= request.size

  answer = protocol.handle(sample(), tokens, stranger, now, with_token(request, reply))
  expect error_of(answer else "") == :unknown_report
}
