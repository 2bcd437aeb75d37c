import random
import ./effort { steps_of }
import ./ground
import ./journal { Event, Journal, MarkNumber }
import ./model { Model, random_grid, random_range }
import ./place { Degrees, Latitude, Longitude }

const origin = Place { latitude: 0, longitude: 0 }

// Stands in for the hub's sweep, which has a claim of its own, and is tested in scenes/updates.
fn Broker.sweep(edit self, now: MonotonicTime) -> List<Text> {
  for hunter in @hunters_lapsed(now) { expect @end_if_lapsed(hunter, now) }
  @hunters_due(now)
}

// Does what the hub does with an entry.
fn Broker.take_in(edit self, entry: Entry, now: MonotonicTime) {
  @apply(entry)
  for hunter in @hunters_to_tell() { @tell(hunter, now) }
  expect @hunters_to_tell().is_empty()
  @finish_telling()
}

fn Broker.subscription_of(self, hunter: Str) -> read Subscription {
  @subscriptions.get(hunter) else panic("{hunter} isn't subscribed")
}

fn Broker.has_counted_its_copies(self) -> Bool {
  hunters = @subscriptions.hunters_where((_, _) => true)
  @copies_waiting() == hunters.sum(hunter => @subscription_of(hunter).backlog())
}

test "copies are counted as they're queued, cut and left to lapse, and only long backlogs are cut" {
  now = Clock.monotonic()
  var broker = Broker(2)
  broker.check_in("ann", 1, origin, none, now)
  broker.report("kim", 7, :listed(origin))
  for _ in 0..300 { broker.report("kim", 7, :corrected(origin)) }
  broker.check_in("bob", 1, origin, none, now + 1m)
  for _ in 0..4 { broker.report("kim", 7, :corrected(origin)) }
  expect broker.copies_waiting() == 256 + 4 and broker.hunters_with_more_copies_than(4) == ["ann"]

  broker.keep_newest_copies("ann", 4, now)
  expect broker.copies_waiting() == 8 and broker.take_update("ann", now)?.missed == 301
  expect broker.sweep(now + 30m) == ["bob"] and broker.copies_waiting() == 4
}

test "if telling a crowd is cut short, the next try tells the rest, and nobody gets two copies" {
  now = Clock.monotonic()
  var broker = Broker(2)
  for hunter in ["ann", "bob", "cy"] { broker.check_in(hunter, 1, origin, none, now) }
  broker.apply(Entry { hunter: "kim", report: Report { mark: 7, event: :listed(origin) } })
  broker.tell("bob", now)
  expect broker.hunters_to_tell().sorted() == ["ann", "cy"] and not broker.has_told_everyone()

  for hunter in ["ann", "bob", "cy"] {
    broker.tell(hunter, now)
    expect broker.take_update(hunter, now)?.copies.size == 1
  }

  expect broker.hunters_to_tell().is_empty()
  broker.finish_telling()
  expect broker.has_told_everyone()
}

test "a subscription lapses half an hour after its check-in, and a delayed one can't revive it" {
  start = Clock.monotonic()
  var broker = Broker(2)
  broker.check_in("ann", 1, origin, none, start)
  broker.check_in("ann", 5, origin, none, start + 10m)
  expect broker.sweep(start + 40m - 1ms) == ["ann"]
  expect broker.sweep(start + 40m).is_empty()
  expect broker.check_in("ann", 4, origin, none, start + 1h) fails Stale { newest: 5 }
  expect broker.sweep(start + 1h).is_empty()
}

// ## What a report costs

fn Broker.report(edit self, hunter: Str, mark: Int, event: Event) {
  @take_in(Entry { hunter, report: Report { mark: MarkNumber(mark), event } }, Clock.monotonic())
}

// The marks are within 100 km of the center. The hunter is among them, or up to 20,000 km away, and
// may have found all but a few.
test "a report that doesn't touch a set costs little, wherever its subscriber is" (seed: u32) {
  var rng = random.new(seed), alone = Broker(SetSize(1 + rng.below(10)))
  center = rng.choice(ground.landmarks) else panic("there are landmarks")
  places = List.filled_by(400, _ => ground.walk(center, 360.0 * rng.float(), 1e5 * rng.float()))
  for mark in 0..300 { alone.report("kim", mark, :listed(places[mark])) }
  for mark in 0..[0, 150, 290][rng.below(3)] { alone.report("ann", mark, :recovered) }

  from = ground.walk(center, 360.0 * rng.float(), [0.0, 5e4, 1e6, 2e7][rng.below(4)])
  var watched = copy alone
  watched.check_in("ann", 1, from, random_range(edit rng, from, places), Clock.monotonic())
  for unused in 300..400 {
    place = places[unused]
    events: [Event] = [:listed(place), :corrected(place), :destroyed, :recovered, :retracted]
    event = events[rng.below(events.size)]
    mark = if event is :listed(_) { unused } else { rng.below(300) }

    was_in_set = watched.subscription_of("ann").view.has(MarkNumber(mark))
    extra = steps_of(() => watched.report("kim", mark, event))
      - steps_of(() => alone.report("kim", mark, event))
    is_in_set = watched.subscription_of("ann").view.has(MarkNumber(mark))
    if not was_in_set and not is_in_set { expect extra < 10_000 }
  }
}

// ## Against the plain model

// A client that follows README.md, and what the model says of it.
data Phone {
  name: Text,
  newest: (PositionNumber, Place, Range?)? = none,  // of the positions that reached the broker
  copies_owed: List<Int> = [],
  shown: Update? = none,
  copies_seen: List<Int> = [],
}

fn Phone.receive(edit self, update: Update) {
  if @shown is none or (@shown is some(shown) and update.stamp > shown.stamp) { @shown = update }
  for each in update.copies {
    if each.number > (@copies_seen.last() else 0) { @copies_seen.push(each.number) }
  }
}

type Packet =
  | position(phone: Int, PositionNumber, Place, Range?)
  | ack(phone: Int, Stamp)
  | update(phone: Int, Update)
  | report(phone: Int, Report)

type World {
  places: List<Place>,
  has_ranges: Bool,
  model: Model,
  broker: Broker,
  now: MonotonicTime,
  journal: Journal = Journal.new(),
  phones: List<Phone> = [Phone { name: "ann" }, Phone { name: "bob" }, Phone { name: "cy" }],
  in_flight: List<Packet> = [],
}

fn World.deliver(edit self, packet: Packet) {
  match packet {
    :position(i, number, place, range) => {
      is_newer = number > (@phones[i].newest?.0 else -1)
      if is_newer { @phones[i].newest = (number, place, range) }
      @broker.check_in(@phones[i].name, number, place, range, @now) catch _ {
        expect not is_newer
        return
      }

      expect is_newer
    }
    :ack(i, stamp) => @broker.acknowledge(@phones[i].name, stamp, @now)
    :update(i, update) => {
      @phones[i].receive(update)
      @in_flight.push(:ack(i, update.stamp))
    }
    :report(i, report) => @submit(copy @phones[i].name, report)
  }
}

fn World.submit(edit self, hunter: Str, report: Report) {
  expect @journal.status(hunter, report.mark) == @model.status(hunter, report.mark)
  refusal = @model.refusal(hunter, report)
  @journal.record(hunter, report) catch reason {
    expect refusal == reason.name
    return
  }

  expect refusal is none
  number = @broker.entries_applied + 1
  entry = @journal.entry(number) else {
    expect @model.shows(hunter, report)  // What a repeat's OK tells its sender is still true.
    return
  }

  expect not @model.shows(hunter, report)
  @broker.take_in(entry, @now)

  before = copy @model
  @model.apply(hunter, report)
  for edit phone in @phones {
    (_, place, range) = phone.newest else continue
    sets = before.set_of(phone.name, place, range) + @model.set_of(phone.name, place, range)
    if sets.has(report.mark) { phone.copies_owed.push(number) }
  }
}

fn World.tick(edit self, time: Duration) {
  @now += time
  for hunter in @broker.sweep(@now) {
    i = @phones.find_where(phone => phone.name == hunter) else panic("every hunter has a phone")
    @in_flight.push(:update(i, @broker.take_update(hunter, @now) else panic("it's due")))
  }
}

// The grid is coarse and centered on the origin, so that there are ties.
fn grid_place(row: Int, column: Int) -> Place {
  Place {
    latitude: Latitude(Degrees.units(10_000 * (row - 3))),
    longitude: Longitude(Degrees.units(10_000 * (column - 3))),
  }
}

// Subscriptions end, with the copies that they still owed. Requests that were on their way have the
// old cookie, so they're refused, but updates may yet arrive.
fn World.restart(edit self) {
  for packet in replace(edit @in_flight, []) {
    if packet is :update(i, update) { @phones[i].receive(update) }
  }

  for edit phone in @phones {
    expect phone.copies_seen == phone.copies_owed.first_items(phone.copies_seen.size)
    phone.copies_owed = phone.copies_seen
    phone.newest = none
  }

  @broker = Broker(SetSize(@model.set_size))
  while @journal.entry(@broker.entries_applied + 1) is some(entry) { @broker.take_in(entry, @now) }
}

fn World.take_random_step(edit self, edit rng: random.Rng, step: PositionNumber) {
  phone = rng.below(3)
  place = @places[rng.below(@places.size)]
  event: Event = match rng.below(10) {
    0 => :destroyed
    1 | 2 => :recovered
    3 => :retracted
    4 | 5 => :corrected(place)
    else => :listed(place)
  }

  match rng.below(12) {
    0 => {
      range = if @has_ranges { random_range(edit rng, place, @places) } else { none }
      @in_flight.push(:position(phone, step, place, range))
    }
    1..=3 => {
      // Half of the reports are about a few marks, so that those change again and again.
      mark = MarkNumber(rng.below([3, 40][rng.below(2)]))
      var report = @model.report(@phones[phone].name, mark, event)

      // A phone may count a report of its own that's still on its way.
      if event is not :listed(_) and rng.below(5) == 0 { report.count += 1 }
      @in_flight.push(:report(phone, report))
    }
    4 => @tick(2s)
    else => {
      if @in_flight.is_empty() { return }

      // Any packet may be next, and it may be lost or repeated.
      packet = @in_flight.swap_remove(rng.below(@in_flight.size))
      fate = rng.below(5)
      if fate == 0 { @in_flight.push(packet) }
      if fate != 1 { @deliver(packet) }
    }
  }
}

fn World.deliver_everything(edit self) {
  loop {
    while @in_flight.pop() is some(packet) { @deliver(packet) }
    @tick(64s)
    if @in_flight.is_empty() { return }
  }
}

fn World.check(self, phone: Phone) {
  expect phone.copies_seen == phone.copies_owed
  (position, place, range) = phone.newest else return
  shown = phone.shown else panic("{phone.name} was told nothing")
  set = @model.set_of(phone.name, place, range)
  expect shown.stamp.position == position
  expect shown.view.marks.map(mark => mark.number) == set
  for mark in shown.view.marks { expect @model.places.get(mark.number) == mark.place }
  @model.check_radius(phone.name, place, range, shown.view.radius)
}

fn play(
  edit rng: random.Rng,
  take places: List<Place>,
  restarts_at: [Int],
  has_ranges: Bool = false,
) {
  set_size = SetSize(1 + rng.below(10))
  var world = World {
    places,
    has_ranges,
    model: Model { set_size },
    broker: Broker(set_size),
    now: Clock.monotonic(),
  }

  for step in 1..=400 {
    world.take_random_step(edit rng, step)
    expect world.broker.has_counted_its_copies()
    if restarts_at.has(step) { world.restart() }
    if step % 100 == 0 {
      world.deliver_everything()
      for phone in world.phones { world.check(phone) }
    }
  }
}

test "over a bad network, each phone gets the model's set and copies, and a safe radius" (
  seed: u32,
) {
  var rng = random.new(seed)
  play(edit rng, List.filled_by(49, i => grid_place(i / 7, i % 7)), restarts_at: [])
}

test "the same holds anywhere on Earth, at any scale, and across restarts" (seed: u32) {
  var rng = random.new(seed)
  restarts_at = [rng.below(400), rng.below(400)]
  places = random_grid(edit rng)
  play(edit rng, places, restarts_at)
}

test "the same holds when each check-in may give another range, or none" (seed: u32) {
  var rng = random.new(seed)
  restarts_at = [rng.below(400)]
  places = random_grid(edit rng)
  play(edit rng, places, restarts_at, has_ranges: true)
}
