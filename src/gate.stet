// Decides who sent a request, and whether the broker may send to where it came from.
import codec
import net
import sha256
import server/auth
import server/config
import server/credentials
import ./protocol { Request }

// Cookies change this often. Each is good for the period in which it's sent, and for the next.
const cookie_period = 5m

type CookieKey = List<u8> where it.size == 32

pub type Gate { tokens: config.Tokens, cookie_key: CookieKey, started: MonotonicTime }

pub type Admission = admitted(hunter: Text) | needs_cookie(Text) | unknown_token

// The key must be new at each start. That's what shuts out a position that was delayed across a
// restart, when the broker has forgotten the newer one.
pub fn Gate.new(take tokens: config.Tokens) -> Gate {
  Gate { tokens, cookie_key: Random.bytes(32), started: Clock.monotonic() }
}

fn Gate.period_at(self, time: MonotonicTime) -> Int {
  (time - @started).micros().floor_div(cookie_period.micros())
}

// A sender's address can be forged, but only its real owner can have received its cookie.
fn Gate.cookie_for(self, sender: net.Peer, period: Int) -> Text {
  // It's 64 bits of a signature of the whole address and port, and of the period.
  claim result.size == 16
  claim sender.endpoint() is some(address)
    and codec.hex_decoded(result) == some(sha256.hmac_of(@cookie_key, "{address} {period}")[..8])

  endpoint = sender.endpoint() else panic("a UDP sender has an address")
  codec.hex(sha256.sign(@cookie_key, "{endpoint} {period}").to_send()[..protocol.cookie_size / 2])
}

pub fn Gate.admit(self, request: Request, sender: net.Peer, now: MonotonicTime) -> Admission {
  // A challenge has the present cookie, which is then good for at least 5 minutes.
  claim if result is :needs_cookie(cookie) { cookie == @cookie_for(sender, @period_at(now)) }
  claim every sent: MonotonicTime {
    if 0s <= now - sent <= 5m and request.cookie == @cookie_for(sender, @period_at(sent)) {
      result is not :needs_cookie(_)
    }
  }

  // Without a whole cookie for its address, from a period that began in the last 10 minutes, a
  // request is only challenged.
  claim result is :needs_cookie(_) or any period: Int {
    request.cookie == @cookie_for(sender, period)
      and period <= @period_at(now)
      and every sent: MonotonicTime { @period_at(sent) != period or now - sent < 10m }
  }

  // It's only admitted in the name that its token belongs to.
  claim if result is :admitted(hunter) {
    any auth.verify_token_text(token, tokens) returned some(verified) {
      token == request.token and identical(tokens, @tokens) and verified.id == hunter
    }
  }

  period = @period_at(now)
  cookie = @cookie_for(sender, period)
  is_good = sha256.constant_time_eq(request.cookie, cookie)
    or sha256.constant_time_eq(request.cookie, @cookie_for(sender, period - 1))
  if not is_good { return :needs_cookie(cookie) }

  // Tokens are too long to guess, so wrong ones needn't be slowed down.
  verified = auth.verify_token_text(request.token, @tokens) else return :unknown_token
  :admitted(verified.id)
}

// A keeper's token has a number above 0 beside it in the file of hunters.
pub fn Gate.is_keeper(self, token: Str) -> Bool {
  auth.by_token(credentials.any_from_text(token), @tokens) is :known(caller) and caller.role > 0
}
