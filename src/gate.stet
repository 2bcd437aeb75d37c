// Decides who sent a request, and whether the broker may send to where it came from.
import codec
import net
import sha256
import server/auth
import server/config
import ./protocol { Request }

type CookieKey = List<u8> where it.size == 32

pub type Gate { tokens: config.Tokens, cookie_key: CookieKey }

pub type Admission = admitted(hunter: Text) | needs_cookie(Text) | unknown_token

// The key must be new at each start. That's what shuts out a position that was delayed across a
// restart, when the broker has forgotten the newer one.
pub fn Gate.new(take tokens: config.Tokens) -> Gate {
  Gate { tokens, cookie_key: Random.bytes(32) }
}

// A sender's address can be forged, but only its real owner can have received its cookie.
fn Gate.cookie_for(self, sender: net.Peer) -> Text {
  // It's 64 bits of a signature of the whole address and port.
  claim result.size == 16
  claim sender.endpoint() is some(address)
    and codec.hex_decoded(result) == some(sha256.hmac_of(@cookie_key, "{address}")[..8])

  endpoint = sender.endpoint() else panic("a UDP sender has an address")
  codec.hex(sha256.sign(@cookie_key, "{endpoint}").to_send()[..protocol.cookie_size / 2])
}

pub fn Gate.admit(self, request: Request, sender: net.Peer) -> Admission {
  // Without the whole cookie for its address, a request is only challenged.
  claim (result is :needs_cookie(_)) == (request.cookie != @cookie_for(sender))
  claim if result is :needs_cookie(cookie) { cookie == @cookie_for(sender) }

  // It's only admitted in the name that its token belongs to.
  claim if result is :admitted(hunter) {
    any auth.verify_token_text(token, tokens) returned some(verified) {
      token == request.token and identical(tokens, @tokens) and verified.id == hunter
    }
  }

  cookie = @cookie_for(sender)
  if not sha256.constant_time_eq(request.cookie, cookie) { return :needs_cookie(cookie) }

  // Tokens are too long to guess, so wrong ones needn't be slowed down.
  verified = auth.verify_token_text(request.token, @tokens) else return :unknown_token
  :admitted(verified.id)
}
