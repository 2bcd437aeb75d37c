// That one hunter's check-in makes no difference to another's. Nothing calls these.
part of broker

type Answer = update(Update?) | stale(Stale)

fn Broker.answer(
  edit self,
  hunter: Str,
  position: PositionNumber,
  place: Place,
  range: Range?,
  now: MonotonicTime,
) -> Answer {
  claim @differs_only_for(old self, hunter)
  claim match result {
    :stale(stale) =>
      (old self).newest_positions.get(hunter) == stale.newest and position <= stale.newest
    :update(reply) => reply is some(update)
      and not ((old self).newest_positions.get(hunter) is some(newest) and position <= newest)
      and update.stamp == Stamp { position, revision: 0 }
      and update.view == @catalog.view_for(hunter, space.point_at(place), range, @set_size)
      and if (old self).subscriptions.get(hunter) is some(before) {
        update.copies == before.copies().first_items(8) and update.missed == before.missed()
      } else {
        update.copies.is_empty() and update.missed == 0
      }
  }

  @check_in(hunter, position, place, range, now) catch stale { return :stale(stale) }
  :update(@take_update(hunter, now))
}

// Whether or not the owner checks in first, from wherever and with whatever range, an outsider gets
// the same answer.
pub fn keeps_position_private(
  broker: Broker,
  owner: Str,
  secret: (PositionNumber, Place, Range?),
  outsider: Str,
  asked: (PositionNumber, Place, Range?),
  now: MonotonicTime,
) -> Bool fails nothing {
  claim result

  if outsider == owner { return true }
  var without = copy broker, with_secret = copy broker
  _ = with_secret.answer(owner, secret.0, secret.1, secret.2, now)
  expected = without.answer(outsider, asked.0, asked.1, asked.2, now)
  actual = with_secret.answer(outsider, asked.0, asked.1, asked.2, now)
  actual == expected
}
