import ./atlas { Mark }
import ./place { Place }

// Returns a subscription that has heard reports 1 to `count`, and acknowledged nothing.
fn after_reports(count: Int, now: MonotonicTime) -> Subscription {
  mark = Mark(7, Place { latitude: 0, longitude: 0 })
  view = View { from: mark.point, range: none, marks: [mark], radius: 0, horizon: none }
  var subscription = Subscription(1, view, now)
  for number in 1..=count {
    subscription.hear(
      ReportCopy { number, report: Report { mark: 7, event: :recovered } },
      view,
      now,
    )
  }

  subscription
}

test "a backlog arrives in order, and an overflow drops the oldest copies and says how many" {
  now = Clock.monotonic()
  (count, missed) = each((8, 0), (9, 0), (256, 0), (300, 44))
  var subscription = after_reports(count, now), received = List<Int>()
  while subscription.take_update(now) is some(update) {
    expect update.missed == missed
    for each in update.copies { received.push(each.number) }
    subscription.acknowledge(update.stamp, now)
  }

  expect received == List.filled_by(count - missed, i => missed + i + 1)
}

test "a backlog that's cut keeps its newest copies, whichever update was acknowledged meanwhile" {
  now = Clock.monotonic()
  var subscription = after_reports(20, now), received = List<Int>()
  earlier = subscription.take_update(now) else panic("it's due")
  kept = each(1, 8, 12, 20, 32)
  subscription.keep_newest_copies(kept, now)
  if kept <= 12 { subscription.acknowledge(earlier.stamp, now) }  // All that it had are gone.
  while subscription.take_update(now + 1s) is some(update) {
    expect update.missed == max(20 - kept, 0)
    for each in update.copies { received.push(each.number) }
    subscription.acknowledge(update.stamp, now)
  }

  expect received == List.filled_by(20, i => i + 1).last_items(kept)
}

test "a late acknowledgment settles just the copies that its update had" {
  now = Clock.monotonic()
  var subscription = after_reports(5, now)
  subscription.acknowledge(Stamp { position: 1, revision: 3 }, now)
  subscription.acknowledge(Stamp { position: 2, revision: 0 }, now)
  update = subscription.take_update(now) else panic("the latest update is unacknowledged")
  expect update.copies.map(each => each.number) == [4, 5]
}
