import ./client { home, stranger }
import ./code_protocol { CodeReply }
import ./fixtures { sample }
import ./reports { Store }

with Reports = Store()

test "any datagram's reply can be read, and isn't taken for a request" (datagram: List<u8>) {
  reply = respond(sample(), home, envelope_of(datagram))
  expect json.try_decode<Denial>(reply) is not none or json.try_decode<CodeReply>(reply) is not none
  expect not is_request(reply)
}

test "even the shortest request leaves room for a challenge" {
  request = `{"code":"","date":"2000-01-01","target_date":"2000-01-01"}`
  reply = handle(sample(), Tokens(), stranger, Clock.now(), request)
  expect reply is some(text) and text.starts_with(`{"status":"token_needed"`)
}

test "with its token, another machine gets what loopback gets, however broken the rest is" (
  at: u8,
  removed: u8,
  junk: List<u8>,
) {
  history = sample()
  tokens = Tokens()
  now = Clock.now()
  fields =
    `"id":1234567890123456,"code":"F100","date":"2001-01-01","target_date":"2023-01-01"`.bytes
  start = at % fields.size
  damaged = concat([fields[..start], junk, fields[min(start + removed % 9, fields.size)..]])
  for quote in ["\"", "'", ""] {
    token = "{quote}token{quote}: {quote}{tokens.issue(stranger, now)}{quote}"
    for datagram in [concat(["\{", damaged, ",{token}}"]), concat(["\{{token},", damaged, "}"])] {
      expect handle(history, tokens, stranger, now, datagram)
        == handle(history, tokens, home, now, datagram)

      // The token is no use from any other address.
      reply = handle(history, tokens, :v4(0xc000_0202), now, datagram)
      expect reply is some(text) and text.starts_with(`{"status":"token_needed"`)
    }
  }
}
