// The state that's kept in memory. It follows the journal, so it only shows what has been saved.
part proofs/broker

import shared_state { Table, Visitor }
import ./atlas { Mark }
import ./catalog { Catalog, News }
import ./journal { Entry, Report }
import ./place { Place }
import ./space { Point }
import ./subscribers { Subscribers }
import ./subscription { PositionNumber, ReportCopy, Stamp, Subscription, Update }
import ./view { Range, SetSize, View }

pub type Broker {
  set_size: SetSize,
  pub readonly entries_applied: Int = 0,
  catalog: Catalog = Catalog(),
  subscriptions: Subscribers = Subscribers(),

  // These outlast the subscriptions, so that a delayed position can't start a new one.
  newest_positions: Table<Text, PositionNumber> = Table(),

  // The latest entry, while subscribers are told of it one by one, and the catalog from before it.
  news: News? = none,
  earlier: ProofOnly<Catalog?> = proof_only(none),
}
  // Whatever has been reported, each subscriber's set is exact and their radius is safe. Until they
  // hear the latest entry, that's as things were just before it.
  claim every hunter: Text {
    if @subscriptions.get(hunter) is some(subscription) {
      if @has_yet_to_hear(subscription) {
        @earlier is some(earlier) and earlier.bears_out(hunter, subscription.view, @set_size)
      } else {
        @catalog.bears_out(hunter, subscription.view, @set_size)
      }
    }
  }
  claim if @news is some(news) {
    @earlier is some(earlier) and @catalog.follows(earlier, news.entry)
  }
  // Nobody has heard an entry that's still to come.
  claim @entries_applied >= 0 and every hunter: Text {
    if @subscriptions.get(hunter) is some(subscription) {
      subscription.latest_heard <= @entries_applied
    }
  }
  // Each subscription is at its hunter's newest position.
  claim every hunter: Text {
    if @subscriptions.get(hunter) is some(subscription) {
      @newest_positions.get(hunter) == subscription.stamp().position
    }
  }
  // Only a report changes which marks a hunter may follow, or has found.
  claim every method except [apply] {
    every hunter: Text {
      every mark: Mark {
        @catalog.offers(hunter, mark) == (old self).catalog.offers(hunter, mark)
          and @catalog.has_found(hunter, mark.number)
            == (old self).catalog.has_found(hunter, mark.number)
      }
    }
  }
  // Only being told of a report counts as having heard it.
  claim every method except [tell] {
    every hunter: Text {
      if (old self).subscriptions.get(hunter) is some(before)
          and @subscriptions.get(hunter) is some(after) {
        after.latest_heard == before.latest_heard
      }
    }
  }
  // Only a check-in or a lapse begins or ends a subscription, or changes when it will end.
  claim every method except [check_in, answer, end_if_lapsed] {
    every hunter: Text {
      @subscriptions.get(hunter)?.ends_at() == (old self).subscriptions.get(hunter)?.ends_at()
    }
  }
  // A change needs memory for each row that it edits, and a whole crowd's may not fit.
  claim every method {
    every a: Text {
      every b: Text {
        a == b
          or identical(@subscriptions.get(a), (old self).subscriptions.get(a))
          or identical(@subscriptions.get(b), (old self).subscriptions.get(b))
      }
    }
  }
  // Nothing makes the broker forget a position, or go back to an older one.
  claim every method {
    every hunter: Text {
      if (old self).newest_positions.get(hunter) is some(before) {
        @newest_positions.get(hunter) is some(after) and after >= before
      }
    }
  }

pub fn Broker.new(set_size: SetSize) -> Broker { Broker { set_size } }

pub fn Broker.visit_tables(edit self, edit visitor: Visitor) {
  @catalog.visit_tables(edit visitor)
  @subscriptions.visit_tables(edit visitor)
  @newest_positions.visit(edit visitor)
}

spec fn Broker.differs_only_for(self, before: Broker, hunter: Str) -> Bool {
  identical(@catalog, before.catalog)
    and @entries_applied == before.entries_applied
    and @set_size == before.set_size
    and identical(@news, before.news)
    and every other: Text {
      other == hunter
        or (identical(@subscriptions.get(other), before.subscriptions.get(other))
          and @newest_positions.get(other) == before.newest_positions.get(other))
    }
}

pub fn Broker.subscriber_count(self) -> Size { @subscriptions.size() }

pub fn Broker.copies_waiting(self) -> Int { @subscriptions.copies_waiting }

// Every subscriber whom the latest entry concerns has been told of it.
pub fn Broker.has_told_everyone(self) -> Bool { @news is none }

fn Broker.has_yet_to_hear(self, subscription: Subscription) -> Bool {
  not @has_told_everyone() and subscription.latest_heard < @entries_applied
}

pub data Stale { newest: PositionNumber }

// Returns none if the position is newer than any that the hunter has given.
fn Broker.staleness_of(self, hunter: Str, position: PositionNumber) -> Stale? {
  newest = try @newest_positions.get(hunter)
  if position <= newest { Stale { newest } } else { none }
}

// Whether a check-in with this position would begin a subscription.
pub fn Broker.would_subscribe(self, hunter: Str, position: PositionNumber) -> Bool {
  @subscriptions.get(hunter) is none and @staleness_of(hunter, position) is none
}

pub fn Broker.check_in(
  edit self,
  hunter: Str,
  position: PositionNumber,
  place: Place,
  range: Range?,
  now: MonotonicTime,
) fails Stale {
  require @has_told_everyone()  // Or a move could lose a copy.

  // A position is refused just when it's no newer than one before it, and then it changes nothing.
  claim fails == ((old self).newest_positions.get(hunter) is some(newest) and position <= newest)
  claim if fails stale {
    identical(self, old self) and @newest_positions.get(hunter) == stale.newest
  }

  // Otherwise it becomes the newest, and the hunter has the view from there for 30 minutes.
  claim if succeeds {
    @newest_positions.get(hunter) == position
      and @subscriptions.get(hunter) is some(subscription)
      and subscription.stamp() == Stamp { position, revision: 0 }
      and subscription.is_due(now)
      and subscription.ends_at() == now + 30m
      and subscription.view == @catalog.view_for(hunter, space.point_at(place), range, @set_size)
  }

  // The hub can tell beforehand whether it needs room for a new subscriber.
  claim (old self).would_subscribe(hunter, position)
    == (succeeds and (old self).subscriptions.get(hunter) is none)

  // No copy is lost or gained by moving, and nothing changes for anyone else.
  claim if (old self).subscriptions.get(hunter) is some(before) {
    @subscriptions.get(hunter) is some(after)
      and after.copies() == before.copies()
      and after.missed() == before.missed()
  } else if @subscriptions.get(hunter) is some(after) {
    after.copies().is_empty() and after.missed() == 0
  }

  claim @differs_only_for(old self, hunter)

  if @staleness_of(hunter, position) is some(stale) { fail stale }
  @newest_positions.put(hunter, position)
  view = @catalog.view_for(hunter, space.point_at(place), range, @set_size)
  if @subscriptions.get(hunter) is none {
    @subscriptions.add(hunter, Subscription(position, view, now))
  } else {
    @subscriptions.change(hunter, subscription => subscription.move(position, view, now))
  }
}

pub fn Broker.acknowledge(edit self, hunter: Str, stamp: Stamp, now: MonotonicTime) {
  claim if (old self).subscriptions.get(hunter) is some(before) {
    @subscriptions.get(hunter) is some(after) and after.has_settled(before, stamp, now)
  } else {
    @subscriptions.get(hunter) is none
  }

  claim @differs_only_for(old self, hunter)

  @subscriptions.change(hunter, subscription => subscription.acknowledge(stamp, now))
}

// Returns the hunter's update, if one is due.
pub fn Broker.take_update(edit self, hunter: Str, now: MonotonicTime) -> Update? {
  claim (result is not none)
    == ((old self).subscriptions.get(hunter) is some(before) and before.is_due(now))
  claim if result is some(update) and (old self).subscriptions.get(hunter) is some(before) {
    @subscriptions.get(hunter) is some(after) and after.has_sent(before, update, now)
  } else {
    identical(@subscriptions.get(hunter), (old self).subscriptions.get(hunter))
  }

  claim @differs_only_for(old self, hunter)

  var update: Update? = none
  @subscriptions.change(hunter, subscription => { update = subscription.take_update(now) })
  update
}

pub fn Broker.hunters_lapsed(self, now: MonotonicTime) -> List<Text> {
  claim every hunter: Text {
    result.has(hunter)
      == (@subscriptions.get(hunter) is some(subscription) and now >= subscription.ends_at())
  }

  @subscriptions.hunters_where((_, subscription) => subscription.has_lapsed(now))
}

// Returns true if it ended the subscription.
pub fn Broker.end_if_lapsed(edit self, hunter: Str, now: MonotonicTime) -> Bool {
  // A subscription is kept, as it was, just if its time isn't up.
  claim result == ((old self).subscriptions.get(hunter) is some(before) and now >= before.ends_at())
  claim if result { @subscriptions.get(hunter) is none } else { identical(self, old self) }
  claim @differs_only_for(old self, hunter)

  subscription = @subscriptions.get(hunter) else return false
  if not subscription.has_lapsed(now) { return false }
  @subscriptions.remove(hunter)
  true
}

// No update that's due is overlooked.
pub fn Broker.hunters_due(self, now: MonotonicTime) -> List<Text> {
  claim every hunter: Text {
    if @subscriptions.get(hunter) is some(subscription) and subscription.is_due(now) {
      result.has(hunter)
    }
  }

  @subscriptions.hunters_where((_, subscription) => subscription.is_due(now))
}

// Takes in the journal's next entry. The caller then has to `tell` each of `hunters_to_tell`, until
// there are none, and then call `finish_telling`.
pub fn Broker.apply(edit self, entry: Entry) {
  require @has_told_everyone()
  claim @entries_applied == old @entries_applied + 1 and @catalog.follows(old @catalog, entry)
  claim @news is some(news) and news.entry == entry
  claim identical(@subscriptions, old @subscriptions)
  claim every hunter: Text {
    if @subscriptions.get(hunter) is some(subscription) { @has_yet_to_hear(subscription) }
  }

  @earlier = proof_only(some(@catalog))
  @entries_applied += 1
  @catalog.apply(entry)
  @news = News(entry)
}

// The hunter has yet to hear the latest entry, and it might change their set or their radius.
spec fn Broker.has_to_tell(self, hunter: Text) -> Bool {
  @news is some(news)
    and @subscriptions.get(hunter) is some(subscription)
    and @has_yet_to_hear(subscription)
    and not @catalog.leaves_alone(news, hunter, subscription.view, @set_size)
}

pub fn Broker.hunters_to_tell(self) -> List<Text> {
  claim every hunter: Text {
    if @has_to_tell(hunter) { result.has(hunter) }
  }

  claim if @has_told_everyone() { result.is_empty() }

  news = @news else return []
  @subscriptions.hunters_where(
    (hunter, subscription) => @has_yet_to_hear(subscription)
      and not @catalog.leaves_alone(news, hunter, subscription.view, @set_size)
  )
}

pub fn Broker.finish_telling(edit self) {
  proved require every hunter: Text { not @has_to_tell(hunter) }
  claim identical(self, Broker { ..old self, news: none })

  // The report is only left untold if it doesn't touch the set, which is still the right one.
  claim if old @news is some(news) {
    every hunter: Text {
      if @subscriptions.get(hunter) is some(subscription)
          and (old self).has_yet_to_hear(subscription) {
        not subscription.view.has(news.entry.report.mark)
      }
    }
  }

  prove every hunter: Text {
    if @news is some(news)
        and @subscriptions.get(hunter) is some(subscription)
        and @has_yet_to_hear(subscription) {
      not subscription.view.has(news.entry.report.mark)
        and @catalog.bears_out(hunter, subscription.view, @set_size)
    }
  } by {
    unaffected_view_is_right(self, hunter)
  }

  @news = none
}

pub fn Broker.tell(edit self, hunter: Str, now: MonotonicTime) {
  // A subscriber hears each report once at most, and gets a copy just if it touches their set.
  claim if @news is some(news)
      and (old self).subscriptions.get(hunter) is some(before)
      and (old self).has_yet_to_hear(before) {
    @subscriptions.get(hunter) is some(after)
      and after.has_heard(
        before,
        ReportCopy { number: @entries_applied, report: news.entry.report },
        now,
      )
      and not @has_yet_to_hear(after)
  } else {
    identical(self, old self)
  }

  claim @differs_only_for(old self, hunter)

  news = @news else return
  before = @subscriptions.get(hunter) else return
  if not @has_yet_to_hear(before) { return }
  spec mark = news.entry.report.mark
  view = @catalog.view_after(news, hunter, before.view, @set_size)
  prove @catalog.bears_out(hunter, view, @set_size)
      and (before.view.has(mark)
        or view.has(mark)
        or view.radius < before.view.radius
        or @catalog.bears_out(hunter, before.view, @set_size)) by {
    if @earlier is some(earlier) {
      catalog.view_outlasts_news(earlier, @catalog, news, hunter, before.view, @set_size)
      catalog.view_outlasts_report(earlier, @catalog, hunter, mark, before.view, view, @set_size)
    }
  }

  report_copy = ReportCopy { number: @entries_applied, report: news.entry.report }
  @subscriptions.change(hunter, subscription => subscription.hear(report_copy, view, now))
}

pub fn Broker.hunters_with_more_copies_than(self, count: Size) -> List<Text> {
  @subscriptions.hunters_where((_, subscription) => subscription.backlog() > count)
}

pub fn Broker.keep_newest_copies(edit self, hunter: Str, count: Size, now: MonotonicTime) {
  claim if (old self).subscriptions.get(hunter) is some(before) {
    @subscriptions.get(hunter) is some(after) and after.has_kept_newest(before, count, now)
  } else {
    @subscriptions.get(hunter) is none
  }

  claim @differs_only_for(old self, hunter)

  @subscriptions.change(hunter, subscription => subscription.keep_newest_copies(count, now))
}

// Once everyone has been told, a subscriber has the set that a check-in with their range would
// give, from where they are or from anywhere within their radius, whatever has been reported.
pub proof fn subscription_is_current(broker: Broker, hunter: Text, to: Point, mark: Mark) {
  require broker.has_told_everyone()
  claim if broker.subscriptions.get(hunter) is some(subscription) {
    fresh = broker.catalog.view_for(hunter, to, subscription.view.range, broker.set_size)
    (to != subscription.view.from or subscription.view.marks == fresh.marks)
      and (not subscription.view.covers(to)
        or subscription.view.marks.has(mark) == fresh.marks.has(mark))
  }

  subscription = broker.subscriptions.get(hunter) else return
  fresh = broker.catalog.view_for(hunter, to, subscription.view.range, broker.set_size)
  catalog.views_agree(broker.catalog, hunter, subscription.view, fresh, broker.set_size, mark)
}
