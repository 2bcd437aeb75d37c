const origin = Place { latitude: 0, longitude: 0 }

test "a subscription lapses half an hour after its check-in, and a delayed one can't revive it" {
  start = Clock.monotonic()
  var broker = Broker(2)
  broker.check_in("ann", 1, origin, start)
  broker.check_in("ann", 5, origin, start + 10m)
  expect broker.sweep(start + 40m - 1ms) == ["ann"]
  expect broker.sweep(start + 40m).is_empty()
  expect broker.check_in("ann", 4, origin, start + 1h) fails Stale { newest: 5 }
  expect broker.sweep(start + 1h).is_empty()
}
