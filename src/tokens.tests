fn address(text: Str) -> Addr { addr.parse(text) else panic("a test's address is valid") }

test "a token admits only the address that it was sent to, and only on this run" {
  tokens = Tokens()
  now = Clock.now()
  token = tokens.issue(address("192.0.2.1"), now)
  expect tokens.admits(address("192.0.2.1"), token, now)
  expect not tokens.admits(address("192.0.2.2"), token, now)
  expect not tokens.admits(address("192.0.2.1"), none, now)
  expect not tokens.admits(address("192.0.2.1"), each("", "0", "not hex", "{token}00"), now)
  expect not Tokens().admits(address("192.0.2.1"), token, now)
}

test "a token lasts at least an hour, and under two" (seconds: u32) {
  tokens = Tokens()
  sender = address("2001:db8::1")
  issued = Moment.from_seconds(seconds)
  token = tokens.issue(sender, issued)
  expect tokens.admits(sender, token, issued + 1h)
  expect not tokens.admits(sender, token, issued + 2h)
}

test "loopback needs no token" {
  expect Tokens().admits(address(each("127.0.0.1", "::1", "::ffff:127.0.0.1")), none, Clock.now())
}
