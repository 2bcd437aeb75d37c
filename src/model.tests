// A plain model of the spec, and places to try it in. It shares only `point_at` with the code,
// since that defines where a place is.
import random
import ./ground
import ./journal { Count, Event, MarkNumber, Report, Status }
import ./place { Place }
import ./space { Point }
import ./view { Range }

pub data Model {
  set_size: Int,
  places: Map<MarkNumber, Place> = Map(),
  destroyed: Set<MarkNumber> = Set(),
  found: Set<(Text, MarkNumber)> = Set(),
  editions: Map<MarkNumber, Int> = Map(),
  tallies: Map<(Text, MarkNumber), Int> = Map(),
}

fn squared_centimeters(from: Point, to: Point) -> Int {
  (to.x - from.x).pow(2) + (to.y - from.y).pow(2) + (to.z - from.z).pow(2)
}

// What a `MARK` line shows.
fn to_meters(squared: Int) -> Int {
  (F64(squared).sqrt() / 100.0).round().to_int() else panic("a distance is finite")
}

pub fn Model.set_of(self, hunter: Str, place: Place, range: Range?) -> List<MarkNumber> {
  from = space.point_at(place)
  ranked = @places.filter_map((number, spot) => {
    if @destroyed.has(number) or @found.has((Text(hunter), number)) { return none }
    squared = squared_centimeters(from, space.point_at(spot))
    if range is some(meters) and to_meters(squared) > meters { return none }
    (squared, number)
  })

  ranked.sorted().first_items(@set_size).map(pair => pair.1)
}

pub fn Model.apply(edit self, hunter: Str, report: Report) {
  match report.event {
    :listed(place) | :corrected(place) => {
      @places[report.mark] = place
      _ = @destroyed.swap_remove(report.mark)
    }
    :recovered => @found.add((Text(hunter), report.mark))
    :retracted => _ = @found.swap_remove((Text(hunter), report.mark))
    :destroyed => @destroyed.add(report.mark)
  }

  if report.event is :destroyed | :corrected(_) { @editions.increment(report.mark) }
  if report.event is :recovered | :retracted { @tallies.increment((Text(hunter), report.mark)) }
}

pub fn Model.shows(self, hunter: Str, report: Report) -> Bool {
  match report.event {
    :listed(place) | :corrected(place) =>
      @places.get(report.mark) == place and not @destroyed.has(report.mark)
    :recovered => @found.has((Text(hunter), report.mark))
    :retracted => not @found.has((Text(hunter), report.mark))
    :destroyed => @destroyed.has(report.mark)
  }
}

// The report as an up-to-date phone would send it.
pub fn Model.report(self, hunter: Str, mark: MarkNumber, event: Event) -> Report {
  count = match event {
    :listed(_) => 0
    :recovered | :retracted => @tallies.get((Text(hunter), mark)) else 0
    :destroyed | :corrected(_) => @editions.get(mark) else 0
  }

  Report { mark, event, count: Count(count) }
}

// Returns the reason for the report's `ERR`, or none if it gets `OK`. It's from a keeper.
pub fn Model.refusal(self, hunter: Str, report: Report) -> Str? {
  Report { mark, event, count } = report
  if not @places.has(mark) {
    return if event is :listed(_) { none } else { "unknown" }
  }

  present = @report(hunter, mark, event).count
  if @shows(hunter, report) and count <= present { return none }
  if event is :listed(place) {
    return if @places.get(mark) == place { "gone" } else { "taken" }
  }

  if event is :recovered and @destroyed.has(mark) { return "gone" }
  if count != present { "changed" } else { none }
}

pub fn Model.status(self, hunter: Str, mark: MarkNumber) -> Status? {
  Status {
    place: try @places.get(mark),
    is_destroyed: @destroyed.has(mark),
    edition: @editions.get(mark) else 0,
    is_found: @found.has((Text(hunter), mark)),
    tally: @tallies.get((Text(hunter), mark)) else 0,
  }
}

// Checks that the set is the same all round the edge of the radius.
pub fn Model.check_radius(self, hunter: Str, place: Place, range: Range?, radius: Int) {
  set = @set_of(hunter, place, range).sorted()
  for bearing in 0..360 by 20 {
    expect @set_of(hunter, ground.edge(place, F64(bearing), radius), range).sorted() == set
  }
}

// Returns a coarse grid around a landmark, from a few meters across to most of the Earth. It's
// symmetric, so that there are ties.
pub fn random_grid(edit rng: random.Rng) -> List<Place> {
  center = rng.choice(ground.landmarks) else panic("there are landmarks")
  spacing = rng.choice([2.0, 111.0, 30_000.0, 3_000_000.0]) else panic("there are spacings")
  List.filled_by(49, i => {
    (north, east) = (F64(i / 7 - 3), F64(i % 7 - 3))
    ground.walk(center, east.atan2(north).to_degrees(), spacing * east.hypot(north))
  })
}

// Most of these end at one of the places, or a meter to either side of it. Some are none.
pub fn random_range(edit rng: random.Rng, from: Place, places: [Place]) -> Range? {
  to = rng.choice(places) else panic("there are places")
  meters = to_meters(squared_centimeters(space.point_at(from), space.point_at(to)))
  choices = [meters - 1, meters, meters + 1, rng.below(meters + 1), meters / 3, 20_000_000]
  if rng.below(5) == 0 { none } else { Range(max(choices[rng.below(choices.size)], 1)) }
}
