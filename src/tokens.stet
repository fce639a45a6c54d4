// A datagram's sender can be forged, and an answer is much larger than its request. So that nobody
// can use the server to flood someone else, a console first has to repeat a token that's sent to
// its address. That only shows that the address is really its own. It isn't a password.
import addr
import codec
import siphash

pub type Tokens { key: [u8; 16] }

// The tokens last until the server stops.
pub fn Tokens.new() -> Tokens {
  bytes = Random.bytes(16)
  var key = [u8(0); 16]
  for i in 0..16 { key[i] = bytes[i] }

  Tokens { key }
}

pub fn Tokens.for_address(self, address: addr.Addr) -> Text {
  codec.hex(siphash.siphash(@key, address.bytes()).be_bytes())
}
