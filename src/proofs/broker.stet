// Why a view is right once the news has been told, and that one hunter's check-in makes no
// difference to another's. No code calls these.
part of broker

// A subscriber whose radius the news leaves as it was needn't be told.
proof fn unaffected_view_is_right(broker: Broker, hunter: Text) {
  claim if broker.news is some(news)
      and broker.subscriptions.get(hunter) is some(subscription)
      and broker.has_yet_to_hear(subscription)
      and broker.catalog.leaves_alone(news, hunter, subscription.view, broker.set_size) {
    not subscription.view.has(news.entry.report.mark)
      and broker.catalog.bears_out(hunter, subscription.view, broker.set_size)
  }

  news = broker.news else return
  earlier = broker.earlier else return
  subscription = broker.subscriptions.get(hunter) else return
  if not broker.has_yet_to_hear(subscription) { return }
  catalog.view_outlasts_news(
    earlier, broker.catalog, news, hunter, subscription.view, broker.set_size,
  )
}

type Answer = update(Update?) | stale(Stale)

fn Broker.answer(
  edit self,
  hunter: Str,
  position: PositionNumber,
  place: Place,
  range: Range?,
  now: MonotonicTime,
) -> Answer {
  require @has_told_everyone()
  claim @differs_only_for(old self, hunter)
  claim match result {
    :stale(stale) =>
      (old self).newest_positions.get(hunter) == stale.newest and position <= stale.newest
    :update(reply) => reply is some(update)
      and not ((old self).newest_positions.get(hunter) is some(newest) and position <= newest)
      and update.stamp == Stamp { position, revision: 0 }
      and update.view == @catalog.view_for(hunter, space.point_at(place), range, @set_size)
      and if (old self).subscriptions.get(hunter) is some(before) {
        update.copies == before.copies().first_items(8) and update.missed == before.missed()
      } else {
        update.copies.is_empty() and update.missed == 0
      }
  }

  @check_in(hunter, position, place, range, now) catch stale { return :stale(stale) }
  :update(@take_update(hunter, now))
}

// Whether or not the owner checks in first, from wherever and with whatever range, an outsider gets
// the same answer.
pub fn keeps_position_private(
  broker: Broker,
  owner: Str,
  secret: (PositionNumber, Place, Range?),
  outsider: Str,
  asked: (PositionNumber, Place, Range?),
  now: MonotonicTime,
) -> Bool fails nothing {
  require broker.has_told_everyone()
  claim result

  if outsider == owner { return true }
  var without = copy broker, with_secret = copy broker
  _ = with_secret.answer(owner, secret.0, secret.1, secret.2, now)
  expected = without.answer(outsider, asked.0, asked.1, asked.2, now)
  actual = with_secret.answer(outsider, asked.0, asked.1, asked.2, now)
  actual == expected
}
