// The state that's kept in memory. It follows the journal, so it only shows what has been saved.
part proofs/broker

import shared_state { Table, Visitor }
import ./atlas { Mark }
import ./catalog { Catalog, News }
import ./journal { Entry, Report }
import ./place { Place }
import ./space { Point }
import ./subscription { PositionNumber, ReportCopy, Stamp, Subscription, Update }
import ./view { Range, SetSize, View }

pub type Broker {
  set_size: SetSize,
  pub readonly entries_applied: Int = 0,
  catalog: Catalog = Catalog(),
  subscriptions: Table<Text, Subscription> = Table(),

  // These outlast the subscriptions, so that a delayed position can't start a new one.
  newest_positions: Table<Text, PositionNumber> = Table(),
}
  // Whatever has been reported, each subscriber's set is exact and their radius is safe.
  claim every hunter: Text {
    if @subscriptions.get(hunter) is some(subscription) {
      @catalog.bears_out(hunter, subscription.view, @set_size)
    }
  }
  // Each subscription is at its hunter's newest position.
  claim every hunter: Text {
    if @subscriptions.get(hunter) is some(subscription) {
      @newest_positions.get(hunter) == subscription.stamp().position
    }
  }
  // Only a report changes which marks a hunter may follow, or has found.
  claim every method except [apply] {
    every hunter: Text {
      every mark: Mark {
        @catalog.offers(hunter, mark) == (old self).catalog.offers(hunter, mark)
          and @catalog.has_found(hunter, mark.number)
            == (old self).catalog.has_found(hunter, mark.number)
      }
    }
  }
  // Only a check-in or a lapse begins or ends a subscription, or changes when it will end.
  claim every method except [check_in, answer, end_if_lapsed] {
    every hunter: Text {
      @subscriptions.get(hunter)?.ends_at() == (old self).subscriptions.get(hunter)?.ends_at()
    }
  }
  // A change needs memory for each row that it edits, and a whole crowd's may not fit.
  claim every method {
    every a: Text {
      every b: Text {
        a == b
          or identical(@subscriptions.get(a), (old self).subscriptions.get(a))
          or identical(@subscriptions.get(b), (old self).subscriptions.get(b))
      }
    }
  }
  // Nothing makes the broker forget a position, or go back to an older one.
  claim every method {
    every hunter: Text {
      if (old self).newest_positions.get(hunter) is some(before) {
        @newest_positions.get(hunter) is some(after) and after >= before
      }
    }
  }

pub fn Broker.new(set_size: SetSize) -> Broker { Broker { set_size } }

pub fn Broker.visit_tables(edit self, edit visitor: Visitor) {
  @catalog.visit_tables(edit visitor)
  @subscriptions.visit(edit visitor)
  @newest_positions.visit(edit visitor)
}

spec fn Broker.differs_only_for(self, before: Broker, hunter: Str) -> Bool {
  identical(@catalog, before.catalog)
    and @entries_applied == before.entries_applied
    and @set_size == before.set_size
    and every other: Text {
      other == hunter
        or (identical(@subscriptions.get(other), before.subscriptions.get(other))
          and @newest_positions.get(other) == before.newest_positions.get(other))
    }
}

pub data Stale { newest: PositionNumber }

pub fn Broker.check_in(
  edit self,
  hunter: Str,
  position: PositionNumber,
  place: Place,
  range: Range?,
  now: MonotonicTime,
) fails Stale {
  // A position is refused just when it's no newer than one before it, and then it changes nothing.
  claim fails == ((old self).newest_positions.get(hunter) is some(newest) and position <= newest)
  claim if fails stale {
    identical(self, old self) and @newest_positions.get(hunter) == stale.newest
  }

  // Otherwise it becomes the newest, and the hunter has the view from there for 30 minutes.
  claim if succeeds {
    @newest_positions.get(hunter) == position
      and @subscriptions.get(hunter) is some(subscription)
      and subscription.stamp() == Stamp { position, revision: 0 }
      and subscription.is_due(now)
      and subscription.ends_at() == now + 30m
      and subscription.view == @catalog.view_for(hunter, space.point_at(place), range, @set_size)
  }

  // No copy is lost or gained by moving, and nothing changes for anyone else.
  claim if (old self).subscriptions.get(hunter) is some(before) {
    @subscriptions.get(hunter) is some(after)
      and after.copies() == before.copies()
      and after.missed() == before.missed()
  } else if @subscriptions.get(hunter) is some(after) {
    after.copies().is_empty() and after.missed() == 0
  }

  claim @differs_only_for(old self, hunter)

  if @newest_positions.get(hunter) is some(newest) and position <= newest { fail Stale { newest } }
  @newest_positions.put(hunter, position)
  view = @catalog.view_for(hunter, space.point_at(place), range, @set_size)
  if edit @subscriptions.get_to_edit(hunter) is some(subscription) {
    subscription.move(position, view, now)
  } else {
    @subscriptions.put(hunter, Subscription(position, view, now))
  }
}

pub fn Broker.acknowledge(edit self, hunter: Str, stamp: Stamp, now: MonotonicTime) {
  claim if (old self).subscriptions.get(hunter) is some(before) {
    @subscriptions.get(hunter) is some(after) and after.has_settled(before, stamp, now)
  } else {
    @subscriptions.get(hunter) is none
  }

  claim @differs_only_for(old self, hunter)

  if edit @subscriptions.get_to_edit(hunter) is some(subscription) {
    subscription.acknowledge(stamp, now)
  }
}

// Returns the hunter's update, if one is due.
pub fn Broker.take_update(edit self, hunter: Str, now: MonotonicTime) -> Update? {
  claim (result is not none)
    == ((old self).subscriptions.get(hunter) is some(before) and before.is_due(now))
  claim if result is some(update) and (old self).subscriptions.get(hunter) is some(before) {
    @subscriptions.get(hunter) is some(after) and after.has_sent(before, update, now)
  } else {
    identical(@subscriptions.get(hunter), (old self).subscriptions.get(hunter))
  }

  claim @differs_only_for(old self, hunter)

  edit subscription = @subscriptions.get_to_edit(hunter) else return none
  subscription.take_update(now)
}

pub fn Broker.hunters_lapsed(self, now: MonotonicTime) -> List<Text> {
  claim every hunter: Text {
    result.has(hunter)
      == (@subscriptions.get(hunter) is some(subscription) and now >= subscription.ends_at())
  }

  @subscriptions.keys_where((_, subscription) => subscription.has_lapsed(now))
}

// Returns true if it ended the subscription.
pub fn Broker.end_if_lapsed(edit self, hunter: Str, now: MonotonicTime) -> Bool {
  // A subscription is kept, as it was, just if its time isn't up.
  claim result == ((old self).subscriptions.get(hunter) is some(before) and now >= before.ends_at())
  claim if result { @subscriptions.get(hunter) is none } else { identical(self, old self) }
  claim @differs_only_for(old self, hunter)

  subscription = @subscriptions.get(hunter) else return false
  if not subscription.has_lapsed(now) { return false }
  @subscriptions.remove(hunter)
  true
}

// No update that's due is overlooked.
pub fn Broker.hunters_due(self, now: MonotonicTime) -> List<Text> {
  claim every hunter: Text {
    if @subscriptions.get(hunter) is some(subscription) and subscription.is_due(now) {
      result.has(hunter)
    }
  }

  @subscriptions.keys_where((_, subscription) => subscription.is_due(now))
}

// Takes in the journal's next entry.
pub fn Broker.apply(edit self, entry: Entry, now: MonotonicTime) {
  claim @entries_applied == old @entries_applied + 1 and @catalog.has_applied(old @catalog, entry)
  claim @catalog.has_applied_to_finds(old @catalog, entry)

  // The report is copied to just the subscribers whose sets it touches, and nobody's subscription
  // begins or ends.
  claim every hunter: Text {
    if (old self).subscriptions.get(hunter) is some(before) {
      @subscriptions.get(hunter) is some(after)
        and after.has_heard(
          before,
          ReportCopy { number: @entries_applied, report: entry.report },
          now,
        )
    } else {
      @subscriptions.get(hunter) is none
    }
  }

  news = News(entry)
  @entries_applied += 1
  @catalog.apply(entry)
  hunters = hunters_affected(@subscriptions, @catalog, news, @set_size)
  prove every hunter: Text {
    if @subscriptions.get(hunter) is some(subscription) and not hunters.has(hunter) {
      not subscription.view.has(entry.report.mark)
        and @catalog.bears_out(hunter, subscription.view, @set_size)
    }
  } by {
    if @subscriptions.get(hunter) is some(subscription) {
      catalog.view_outlasts_news(
        (old self).catalog,
        @catalog,
        news,
        hunter,
        subscription.view,
        @set_size,
      )
    }
  }

  report_copy = ReportCopy { number: @entries_applied, report: entry.report }
  for hunter in hunters {
    invariant every other: Text {
      if _rest.has(other) {
        identical(@subscriptions.get(other), (old self).subscriptions.get(other))
      } else if @subscriptions.get(other) is some(subscription) {
        @catalog.bears_out(other, subscription.view, @set_size)
      }
    }

    invariant every other: Text {
      if (old self).subscriptions.get(other) is some(before) {
        _rest.has(other)
          or (@subscriptions.get(other) is some(after)
            and after.has_heard(before, report_copy, now))
      } else {
        @subscriptions.get(other) is none
      }
    }

    edit subscription = @subscriptions.at_to_edit(hunter)
    view = @catalog.view_after(news, hunter, subscription.view, @set_size)
    proof catalog.view_outlasts_news(
      (old self).catalog,
      @catalog,
      news,
      hunter,
      subscription.view,
      @set_size,
    )
    proof catalog.view_outlasts_report(
      (old self).catalog,
      @catalog,
      hunter,
      entry.report.mark,
      subscription.view,
      view,
      @set_size,
    )
    subscription.hear(report_copy, view, now)
  }
}

// Those whose set or radius the report might change.
fn hunters_affected(
  subscriptions: Table<Text, Subscription>,
  after: Catalog,
  news: News,
  size: SetSize,
) -> Set<Text> {
  claim every hunter: Text {
    if subscriptions.get(hunter) is some(subscription) and not result.has(hunter) {
      after.radius_after(news, hunter, subscription.view, size) == subscription.view.radius
    }
  }

  hunters = subscriptions.keys_where(
    (hunter, subscription) => after.radius_after(news, hunter, subscription.view, size)
      != subscription.view.radius
  )
  prove every hunter: Text {
    if subscriptions.get(hunter) is some(subscription) and not hunters.has(hunter) {
      after.radius_after(news, hunter, subscription.view, size) == subscription.view.radius
    }
  }

  Set.of(hunters)
}

// Whatever has been reported since they checked in, a subscriber has the set that a check-in with
// their range would give, from where they are or from anywhere within their radius.
pub proof fn subscription_is_current(broker: Broker, hunter: Text, to: Point, mark: Mark) {
  claim if broker.subscriptions.get(hunter) is some(subscription) {
    fresh = broker.catalog.view_for(hunter, to, subscription.view.range, broker.set_size)
    (to != subscription.view.from or subscription.view.marks == fresh.marks)
      and (not subscription.view.covers(to)
        or subscription.view.marks.has(mark) == fresh.marks.has(mark))
  }

  subscription = broker.subscriptions.get(hunter) else return
  fresh = broker.catalog.view_for(hunter, to, subscription.view.range, broker.set_size)
  catalog.views_agree(broker.catalog, hunter, subscription.view, fresh, broker.set_size, mark)
}
