// What one hunter has been told, and what they have yet to acknowledge. An update has the whole of
// their view, so only the latest one ever needs to be sent again.
import ./view { View }

const lifetime = 30m  // after the latest check-in
const first_retry_delay = 1s
const max_retry_delay = 64s

// A hunter gives each position a higher number than the last.
pub type PositionNumber = Int where it >= 0

// Names an update, and orders it among the others. Revisions count from 0 at each position.
pub data Stamp { position: PositionNumber, revision: Int }
pub Stamp is Ordered

pub data Update { stamp: Stamp, view: View }

type Delivery = acknowledged | due(at: MonotonicTime, retry_delay: Duration)

pub type Subscription {
  pub readonly stamp: Stamp,
  pub readonly view: View,
  delivery: Delivery,
  lapses_at: MonotonicTime,
}

pub fn Subscription.new(
  position: PositionNumber,
  take view: View,
  now: MonotonicTime,
) -> Subscription {
  Subscription {
    stamp: Stamp { position, revision: 0 },
    view,
    delivery: :due(now, first_retry_delay),
    lapses_at: now + lifetime,
  }
}

pub fn Subscription.has_lapsed(self, now: MonotonicTime) -> Bool { now >= @lapses_at }

pub fn Subscription.is_due(self, now: MonotonicTime) -> Bool {
  @delivery is :due(at, _) and at <= now
}

// Returns the update if it's time to send it, and sets the time for the next try.
pub fn Subscription.take_update(edit self, now: MonotonicTime) -> Update? {
  :due(at, retry_delay) = @delivery else return none
  if now < at { return none }
  @delivery = :due(now + retry_delay, min(retry_delay * 2, max_retry_delay))
  Update { stamp: @stamp, view: @view }
}

pub fn Subscription.acknowledge(edit self, stamp: Stamp) {
  if stamp == @stamp { @delivery = :acknowledged }
}
