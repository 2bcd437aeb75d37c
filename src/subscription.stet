// What one hunter has been told, and what they have yet to acknowledge. An update has the whole of
// their view, so only the latest one ever needs to be sent again.
import ./journal { Report }
import ./view { View }

const lifetime = 30m  // after the latest check-in
const first_retry_delay = 1s
const max_retry_delay = 64s
pub const max_waiting_copies = 256
pub const copies_per_update = 8  // This keeps a datagram under 1,200 bytes.

// A hunter gives each position a higher number than the last.
pub type PositionNumber = Int where it >= 0

// Names an update, and orders it among the others. Revisions count from 0 at each position.
pub data Stamp { position: PositionNumber, revision: Int }
pub Stamp is Ordered

// `number` is the report's place in the journal.
pub data ReportCopy { number: Int, report: Report }

pub data Update { stamp: Stamp, view: View, copies: List<ReportCopy>, missed: Int }

// A copy is in every update from `since` on, so acknowledging any of those settles it.
data Waiting { report_copy: ReportCopy, since: Stamp? = none }

fn Waiting.is_settled_by(self, stamp: Stamp) -> Bool { @since is some(since) and since <= stamp }

type Delivery = acknowledged | due(at: MonotonicTime, retry_delay: Duration)

// This has no claims of its own, so that a change can be made in several steps.
type Outbox {
  stamp: Stamp,
  waiting: List<Waiting> = [],  // oldest first
  missed: Int = 0,              // how many copies were dropped to make room
  delivery: Delivery,
}

pub type Subscription {
  pub readonly view: View,
  pub readonly latest_heard: Int = 0,  // the number of the last report that it was told of
  outbox: Outbox,
  lapses_at: MonotonicTime,
  sent: ProofOnly<List<Update>> = proof_only([]),  // every update that has been taken
}
  // An update is owed for as long as any copy waits.
  claim match @outbox.delivery {
    :acknowledged => @outbox.waiting.is_empty()
    :due(_, retry_delay) => 0s <= retry_delay <= max_retry_delay
  }
  // The copies that fit in an update have been in every update since they first did.
  claim every i, each in @outbox.waiting { (each.since is not none) == (i < copies_per_update) }
  claim every each in @outbox.waiting {
    if each.since is some(since) {
      since <= @outbox.stamp
        and every update in @sent { update.stamp < since or update.copies.has(each.report_copy) }
    }
  }
  claim every update in @sent { update.stamp <= @outbox.stamp }
  // Only a check-in changes when it lapses.
  claim every method except [move] { @lapses_at == old @lapses_at }
  claim every method except [hear] { @latest_heard == old @latest_heard }

pub spec fn Subscription.stamp(self) -> Stamp { @outbox.stamp }

// The copies that have yet to be acknowledged, oldest first.
pub spec fn Subscription.copies(self) -> [ReportCopy] {
  @outbox.waiting.map(each => each.report_copy)
}

pub spec fn Subscription.missed(self) -> Int { @outbox.missed }

pub spec fn Subscription.ends_at(self) -> MonotonicTime { @lapses_at }

pub fn Subscription.new(
  position: PositionNumber,
  take view: View,
  now: MonotonicTime,
) -> Subscription {
  stamp = Stamp { position, revision: 0 }
  outbox = Outbox { stamp, delivery: :due(now, first_retry_delay) }
  Subscription { view, outbox, lapses_at: now + lifetime }
}

pub fn Subscription.move(edit self, position: PositionNumber, take view: View, now: MonotonicTime) {
  proved require position > @stamp().position
  claim @copies() == (old self).copies() and @missed() == (old self).missed()
  claim @view == view and @stamp() == Stamp { position, revision: 0 } and @is_due(now)
  claim @ends_at() == now + 30m

  @view = view
  @lapses_at = now + lifetime
  @outbox.issue(Stamp { position, revision: 0 }, now)
}

// How a subscription has to differ from what it was `before` a report.
pub spec fn Subscription.has_heard(
  self,
  before: Subscription,
  report_copy: ReportCopy,
  now: MonotonicTime,
) -> Bool {
  mark = report_copy.report.mark
  is_revised = @stamp().position == before.stamp().position
    and @stamp().revision == before.stamp().revision + 1
    and @is_due(now)
    and @view.from == before.view.from
    and @view.range == before.view.range
    and @lapses_at == before.lapses_at

  if not before.view.has(mark) and not @view.has(mark) {
    // It gets no copy, and only changes if its radius has to be narrowed.
    identical(self, Subscription { ..before, latest_heard: report_copy.number })
      or (is_revised
        and @view.radius < before.view.radius
        and @copies() == before.copies()
        and @missed() == before.missed())
  } else if before.copies().size < 256 {
    is_revised and @copies() == before.copies() + [report_copy] and @missed() == before.missed()
  } else {
    is_revised
      and @copies() == before.copies()[1..] + [report_copy]
      and @missed() == before.missed() + 1
  }
}

// `view` is the view from the same position and range, now that the report has taken effect.
pub fn Subscription.hear(edit self, report_copy: ReportCopy, take view: View, now: MonotonicTime) {
  claim if view.from == old @view.from and view.range == old @view.range {
    @has_heard(old self, report_copy, now)
  }

  claim @latest_heard == report_copy.number
  claim @view == view
    or (@view == old @view
      and not @view.has(report_copy.report.mark)
      and not view.has(report_copy.report.mark)
      and @view.radius <= view.radius)

  @latest_heard = report_copy.number
  mark = report_copy.report.mark
  touches_set = @view.has(mark) or view.has(mark)

  // A wider radius isn't worth waking a phone for.
  if not touches_set and view.radius >= @view.radius { return }
  if touches_set { @outbox.enqueue(report_copy) }
  @view = view
  @outbox.revise(now)
}

fn Outbox.enqueue(edit self, report_copy: ReportCopy) {
  if @waiting.size >= max_waiting_copies { @drop_oldest(1) }
  @waiting.push(Waiting { report_copy })
}

pub fn Subscription.backlog(self) -> Size { @outbox.waiting.size }

// How a subscription has to differ from what it was `before` its backlog was cut. Each copy that's
// dropped is counted, and the hunter is told.
pub spec fn Subscription.has_kept_newest(
  self,
  before: Subscription,
  count: Size,
  now: MonotonicTime,
) -> Bool {
  dropped = before.copies().size - count
  if dropped <= 0 { return identical(self, before) }
  @copies() == before.copies()[dropped..]
    and @missed() == before.missed() + dropped
    and @view == before.view
    and @stamp().position == before.stamp().position
    and @is_due(now)
}

pub fn Subscription.keep_newest_copies(edit self, count: Size, now: MonotonicTime) {
  claim @has_kept_newest(old self, count, now)

  dropped = @backlog() - count
  if dropped <= 0 { return }
  @outbox.drop_oldest(dropped)
  @outbox.revise(now)
}

fn Outbox.drop_oldest(edit self, count: Size) {
  @waiting.remove_range(0, count)
  @missed += count
}

fn Outbox.revise(edit self, now: MonotonicTime) {
  @issue(Stamp { ..@stamp, revision: @stamp.revision + 1 }, now)
}

// Starts a new update, which takes the place of any that's still unacknowledged.
fn Outbox.issue(edit self, stamp: Stamp, now: MonotonicTime) {
  claim @stamp == stamp and @delivery == :due(now, first_retry_delay) and @missed == old @missed
  claim @waiting.size == old @waiting.size
  claim every i, each in old @waiting {
    @waiting[i]
      == if i < copies_per_update and each.since is none {
        Waiting { ..each, since: stamp }
      } else {
        each
      }
  }

  @stamp = stamp
  @delivery = :due(now, first_retry_delay)
  for i in 0..min(@waiting.size, copies_per_update) {
    if @waiting[i].since is none { @waiting[i].since = stamp }
  }
}

pub fn Subscription.has_lapsed(self, now: MonotonicTime) -> Bool { now >= @lapses_at }

pub fn Subscription.is_due(self, now: MonotonicTime) -> Bool {
  @outbox.delivery is :due(at, _) and at <= now
}

// The update has the view and the oldest copies. Sending it settles nothing, so it's due again
// within 64 s.
pub spec fn Subscription.has_sent(
  self,
  before: Subscription,
  update: Update,
  now: MonotonicTime,
) -> Bool {
  update.stamp == before.stamp()
    and update.view == before.view
    and update.copies == before.copies().first_items(8)
    and update.missed == before.missed()
    and @sent == before.sent + [update]
    and @copies() == before.copies()
    and @missed() == before.missed()
    and @view == before.view
    and @stamp() == before.stamp()
    and @is_due(now + 64s)
}

// Returns the update if it's time to send it, and sets the time for the next try.
pub fn Subscription.take_update(edit self, now: MonotonicTime) -> Update? {
  claim (result is not none) == (old self).is_due(now)
  claim if result is some(update) {
    @has_sent(old self, update, now)
  } else {
    identical(self, old self)
  }

  :due(at, retry_delay) = @outbox.delivery else return none
  if now < at { return none }
  @outbox.delivery = :due(now + retry_delay, min(retry_delay * 2, max_retry_delay))
  copies = @outbox.waiting.first_items(copies_per_update).map(waiting => waiting.report_copy)
  update = Update { stamp: @outbox.stamp, view: @view, copies, missed: @outbox.missed }
  @sent = proof_only(@sent + [update])
  update
}

// However late an acknowledgment comes, it only settles copies that its own update had, and only
// the latest update's stops or delays the resending.
pub spec fn Subscription.has_settled(
  self,
  before: Subscription,
  stamp: Stamp,
  now: MonotonicTime,
) -> Bool {
  loses_no_copy = every each in before.copies() {
    @copies().has(each)
      or every update in before.sent { update.stamp != stamp or update.copies.has(each) }
  }

  loses_no_copy
    and (every each in @copies() { before.copies().has(each) })
    and (@outbox.delivery == before.outbox.delivery
      or @is_due(now)
      or (@outbox.delivery is :acknowledged and stamp == @stamp()))
    and @view == before.view
    and @missed() == before.missed()
    and @stamp().position == before.stamp().position
}

pub fn Subscription.acknowledge(edit self, stamp: Stamp, now: MonotonicTime) {
  claim @has_settled(old self, stamp, now)

  // Acknowledging the latest update settles all that it had, so a backlog drains.
  claim if stamp == (old self).stamp() {
    @copies() == (old self).copies()[min((old self).copies().size, copies_per_update)..]
  }

  if stamp > @outbox.stamp { return }
  count_before = @outbox.waiting.size
  spec before = @outbox.waiting
  spec carried = min(count_before, copies_per_update)
  @outbox.waiting.retain(waiting => not waiting.is_settled_by(stamp))
  prove if stamp == @outbox.stamp { @outbox.waiting == before[carried..] } by {
    prove before == before[..carried] + before[carried..]
    prove before[..carried].filter(waiting => not waiting.is_settled_by(stamp)).is_empty()
    prove before[carried..].filter(waiting => not waiting.is_settled_by(stamp)) == before[carried..]
  }

  if count_before > copies_per_update and @outbox.waiting.size < count_before {
    @outbox.revise(now)  // There's room for copies that haven't been sent yet.
  } else if stamp == @outbox.stamp {
    @outbox.delivery = :acknowledged
  }
}
