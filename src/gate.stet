// Decides who sent a request, and whether the broker may send to where it came from.
import codec
import net
import sha256
import server/auth
import server/config
import ./protocol { Request }

type CookieKey = List<u8> where it.size == 32

pub type Gate { tokens: config.Tokens, cookie_key: CookieKey }

pub type Admission = admitted(hunter: Text) | needs_cookie(Text) | unknown_token

// The key must be new at each start. That's what shuts out a position that was delayed across a
// restart, when the broker has forgotten the newer one.
pub fn Gate.new(take tokens: config.Tokens) -> Gate {
  Gate { tokens, cookie_key: Random.bytes(32) }
}

// A sender's address can be forged, but only its real owner can have received its cookie.
pub fn Gate.admit(self, request: Request, sender: net.Peer) -> Admission {
  endpoint = sender.endpoint() else panic("a UDP sender has an address")
  cookie = codec.hex(sha256.sign(@cookie_key, "{endpoint}").to_send()[..protocol.cookie_size / 2])
  if not sha256.constant_time_eq(request.cookie, cookie) { return :needs_cookie(cookie) }

  // Tokens are too long to guess, so wrong ones needn't be slowed down.
  verified = auth.verify_token_text(request.token, @tokens) else return :unknown_token
  :admitted(verified.id)
}
