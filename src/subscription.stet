// What one hunter has been told, and what they have yet to acknowledge. An update has the whole of
// their view, so only the latest one ever needs to be sent again.
import ./journal { Report }
import ./view { View }

const lifetime = 30m  // after the latest check-in
const first_retry_delay = 1s
const max_retry_delay = 64s
const max_waiting_copies = 256
pub const copies_per_update = 8  // This keeps a datagram under 1,200 bytes.

// A hunter gives each position a higher number than the last.
pub type PositionNumber = Int where it >= 0

// Names an update, and orders it among the others. Revisions count from 0 at each position.
pub data Stamp { position: PositionNumber, revision: Int }
pub Stamp is Ordered

// `number` is the report's place in the journal.
pub data ReportCopy { number: Int, report: Report }

pub data Update { stamp: Stamp, view: View, copies: List<ReportCopy>, missed: Int }

// A copy is in every update from `since` on, so acknowledging any of those settles it.
data Waiting { report_copy: ReportCopy, since: Stamp? = none }

type Delivery = acknowledged | due(at: MonotonicTime, retry_delay: Duration)

pub type Subscription {
  pub readonly stamp: Stamp,
  pub readonly view: View,
  waiting: List<Waiting> = [],  // oldest first
  missed: Int = 0,              // how many copies were dropped to make room
  delivery: Delivery,
  lapses_at: MonotonicTime,
}

pub fn Subscription.new(
  position: PositionNumber,
  take view: View,
  now: MonotonicTime,
) -> Subscription {
  Subscription {
    stamp: Stamp { position, revision: 0 },
    view,
    delivery: :due(now, first_retry_delay),
    lapses_at: now + lifetime,
  }
}

pub fn Subscription.move(edit self, position: PositionNumber, take view: View, now: MonotonicTime) {
  @view = view
  @lapses_at = now + lifetime
  @issue(Stamp { position, revision: 0 }, now)
}

// The copies that have yet to be acknowledged, oldest first.
pub spec fn Subscription.copies(self) -> [ReportCopy] { @waiting.map(each => each.report_copy) }

// How a subscription has to differ from what it was `before` a report.
pub spec fn Subscription.has_heard(
  self,
  before: Subscription,
  report_copy: ReportCopy,
  now: MonotonicTime,
) -> Bool {
  mark = report_copy.report.mark
  is_revised = @stamp.position == before.stamp.position
    and @stamp.revision == before.stamp.revision + 1
    and @is_due(now)
    and @view.from == before.view.from
    and @lapses_at == before.lapses_at

  if not before.view.has(mark) and not @view.has(mark) {
    // It gets no copy, and only changes if its radius has to be narrowed.
    identical(self, before)
      or (is_revised
        and @view.radius < before.view.radius
        and @copies() == before.copies()
        and @missed == before.missed)
  } else if before.copies().size < 256 {
    is_revised and @copies() == before.copies() + [report_copy] and @missed == before.missed
  } else {
    is_revised
      and @copies() == before.copies()[1..] + [report_copy]
      and @missed == before.missed + 1
  }
}

// `view` is the view from the same position, now that the report has taken effect.
pub fn Subscription.hear(edit self, report_copy: ReportCopy, take view: View, now: MonotonicTime) {
  claim if view.from == old @view.from { @has_heard(old self, report_copy, now) }
  claim @view == view
    or (@view == old @view
      and not @view.has(report_copy.report.mark)
      and not view.has(report_copy.report.mark)
      and @view.radius <= view.radius)

  mark = report_copy.report.mark
  touches_set = @view.has(mark) or view.has(mark)

  // A wider radius isn't worth waking a phone for.
  if not touches_set and view.radius >= @view.radius { return }
  if touches_set { @enqueue(report_copy) }
  @view = view
  @revise(now)
}

fn Subscription.enqueue(edit self, report_copy: ReportCopy) {
  if @waiting.size >= max_waiting_copies {
    _ = @waiting.remove(0)
    @missed += 1
  }

  @waiting.push(Waiting { report_copy })
}

fn Subscription.revise(edit self, now: MonotonicTime) {
  @issue(Stamp { ..@stamp, revision: @stamp.revision + 1 }, now)
}

// Starts a new update, which takes the place of any that's still unacknowledged.
fn Subscription.issue(edit self, stamp: Stamp, now: MonotonicTime) {
  @stamp = stamp
  @delivery = :due(now, first_retry_delay)
  for i in 0..min(@waiting.size, copies_per_update) {
    if @waiting[i].since is none { @waiting[i].since = stamp }
  }
}

pub fn Subscription.has_lapsed(self, now: MonotonicTime) -> Bool { now >= @lapses_at }

pub fn Subscription.is_due(self, now: MonotonicTime) -> Bool {
  @delivery is :due(at, _) and at <= now
}

// Returns the update if it's time to send it, and sets the time for the next try.
pub fn Subscription.take_update(edit self, now: MonotonicTime) -> Update? {
  :due(at, retry_delay) = @delivery else return none
  if now < at { return none }
  @delivery = :due(now + retry_delay, min(retry_delay * 2, max_retry_delay))
  copies = @waiting.first_items(copies_per_update).map(waiting => waiting.report_copy)
  Update { stamp: @stamp, view: @view, copies, missed: @missed }
}

pub fn Subscription.acknowledge(edit self, stamp: Stamp, now: MonotonicTime) {
  if stamp > @stamp { return }
  count_before = @waiting.size
  @waiting.retain(waiting => not (waiting.since is some(since) and since <= stamp))
  if count_before > copies_per_update and @waiting.size < count_before {
    @revise(now)  // There's room for copies that haven't been sent yet.
  } else if stamp == @stamp {
    @delivery = :acknowledged
  }
}
