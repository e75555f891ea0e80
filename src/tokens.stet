// A sender's address can be forged, and answers are much larger than requests. So a sender on
// another machine first has to repeat a token, which shows that it gets what's sent to its address.
import addr { Addr }
import codec
import siphash

// A token is accepted in the period that it was issued in, and in the next.
const period = 1h

pub type Tokens { key: [u8; 16] }

pub fn Tokens.new() -> Tokens {
  var key = [u8(0); 16]
  for i, byte in Random.bytes(16) { key[i] = byte }
  Tokens { key }
}

fn Tokens.code(self, sender: Addr, time: Moment) -> u64 {
  siphash.siphash(@key, "{sender} {time.ms().floor_div(period.ms())}")
}

pub fn Tokens.issue(self, sender: Addr, now: Moment) -> Text { @code(sender, now).hex(16) }

const base32 = codec.Base32Options { hex: false, padded: false }
const short_size = 13

// The same token in fewer characters, for a request that's too short to be sent the usual one.
pub fn Tokens.issue_short(self, sender: Addr, now: Moment) -> Text {
  codec.base32_with(@code(sender, now).be_bytes(), base32)
}

fn number_of(token: Str) -> u64? {
  bytes = try if token.size == short_size {
    codec.from_base32_exact(token, base32)
  } else {
    codec.from_hex(token)
  }

  if bytes.size == 8 { bytes.be64(0) } else { none }
}

// Loopback needs no token, since the system drops outside datagrams that claim to come from it.
pub fn Tokens.admits(self, sender: Addr, offered: [Text], now: Moment) -> Bool {
  if sender.unmapped().scope() is :loopback { return true }

  // Comparing numbers takes the same time however much of a guess is right.
  accepted = [@code(sender, now), @code(sender, now - period)]
  offered.any(token => number_of(token) is some(given) and accepted.has(given))
}
