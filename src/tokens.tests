fn address(text: Str) -> Addr { addr.parse(text) else panic("a test's address is valid") }

test "a token admits only the address that it was sent to, and only on this run" {
  tokens = Tokens()
  now = Clock.now()
  token = tokens.issue(address("192.0.2.1"), now)
  expect tokens.admits(address("192.0.2.1"), [token], now)
  expect not tokens.admits(address("192.0.2.2"), [token], now)
  expect not tokens.admits(address("192.0.2.1"), [], now)
  expect not tokens.admits(address("192.0.2.1"), [each("", "0", "not hex", "{token}00")], now)
  expect not Tokens().admits(address("192.0.2.1"), [token], now)
}

test "a token is found among other words, even those that look like one" {
  tokens = Tokens()
  sender = address("192.0.2.1")
  now = Clock.now()
  decoy = "1234567890123456"
  expect tokens.admits(sender, [decoy, "token", tokens.issue(sender, now), decoy], now)
  expect not tokens.admits(sender, [decoy, "token", decoy], now)
}

test "a token lasts at least an hour, and under two" (seconds: u32) {
  tokens = Tokens()
  sender = address("2001:db8::1")
  issued = Moment.from_seconds(seconds)
  token = tokens.issue(sender, issued)
  expect tokens.admits(sender, [token], issued + 1h)
  expect not tokens.admits(sender, [token], issued + 2h)
}

test "loopback needs no token" {
  expect Tokens().admits(address(each("127.0.0.1", "::1", "::ffff:127.0.0.1")), [], Clock.now())
}

test "every other address needs one, even on the same network" {
  sender = address(
    each(
      "10.0.0.1",
      "192.168.1.255",
      "169.254.0.1",
      "0.0.0.0",
      "255.255.255.255",
      "224.0.0.1",
      "128.0.0.1",
      "::",
      "fe80::1",
      "fd00::1",
      "ff02::1",
      "::ffff:10.0.0.1",
    )
  )
  expect not Tokens().admits(sender, [], Clock.now())
}

test "a token with any one digit wrong is refused" (seconds: u32) {
  tokens = Tokens()
  sender = address("192.0.2.1")
  now = Moment.from_seconds(seconds)
  token = tokens.issue(sender, now)
  for at in 0..token.size {
    wrong = if token[at] == '0' { "1" } else { "0" }
    expect not tokens.admits(sender, ["{token[..at]}{wrong}{token[at + 1..]}"], now)
  }
}

test "a short token admits only its own address, and not with any one character wrong" (
  seconds: u32,
) {
  tokens = Tokens()
  sender = address("192.0.2.1")
  now = Moment.from_seconds(seconds)
  token = tokens.issue_short(sender, now)
  expect tokens.admits(sender, [token], now + 1h)
  expect not tokens.admits(sender, [token], now + 2h)
  expect not tokens.admits(address("192.0.2.2"), [token], now)
  for at in 0..token.size {
    wrong = if token[at] == 'A' { "C" } else { "A" }
    expect not tokens.admits(sender, ["{token[..at]}{wrong}{token[at + 1..]}"], now)
  }
}
