import random
import ./ground
import ./place { Degrees, Latitude, Longitude, Place }

// The marks are numbered from 1.
fn atlas_of(places: [Place]) -> Atlas {
  var atlas = Atlas()
  for i, place in places { atlas.add(Mark(MarkNumber(i + 1), place)) }
  atlas
}

fn view_at(places: [Place], from: Place, size: SetSize, range: Range? = none) -> View {
  survey(atlas_of(places), space.point_at(from), range, size, _ => true)
}

fn numbers(view: View) -> List<MarkNumber> { view.marks.map(mark => mark.number) }

// A thousandth of a degree along the equator is 111.3 m.
fn east(longitude: Longitude) -> Place { Place { latitude: 0, longitude } }

test "the radius runs to where the next mark would be as near" {
  view = view_at([east(0.001), east(0.003)], east(0), 1)
  expect numbers(view) == [1] and view.radius == 222
}

test "a tie goes to the lower number, and leaves no room to move" {
  view = view_at(each([east(0.001), east(-0.001)], [east(-0.001), east(0.001)]), east(0), 1)
  expect numbers(view) == [1] and view.radius == 0
}

test "marks that share a point don't shrink the radius" {
  view = view_at([east(0.001), east(0.001), east(0.003)], east(0), 1)
  expect numbers(view) == [1] and view.radius == 222
}

test "a hunter who follows every mark can go anywhere" {
  expect view_at([], east(0), 2).radius == anywhere
  expect view_at([east(1), east(2)], east(0), 2).radius == anywhere
}

test "a mark beyond the horizon counts" {
  crowd = List.filled(20, east(0.005))
  view = view_at([east(0.001)] + crowd + [east(-0.0051)], east(0), 1)
  expect view.radius == 222 and not view.reaches(space.point_at(east(-0.0051)))
}

// Each walk leads away from mark 1 and toward mark 2, so the set changes where it's halfway between
// them. A radius is measured in a straight line, so a long one falls further short of that.
test "a long radius, over a pole or the date line, is safe to its edge, and nearly the widest" {
  (start, bearing) = each(
    (Place { latitude: 89.99, longitude: 20 }, 0.0),
    (Place { latitude: -89.99, longitude: -100 }, 180.0),
    (Place { latitude: 0, longitude: 179.99 }, 90.0),
    (Place { latitude: -16.8, longitude: -179.99 }, 300.0),
  )
  (halfway, shortfall) = each((2_000, 1), (50_000, 1), (1_000_000, 5_000))
  places = [
    ground.walk(start, bearing, -1_000.0),
    ground.walk(start, bearing, F64(2 * halfway + 1_000)),
  ]
  view = view_at(places, start, 1)
  expect numbers(view) == [1] and halfway - shortfall <= view.radius <= halfway

  edge = ground.edge(start, bearing, view.radius)
  expect (edge.longitude < 0) != (start.longitude < 0)
  expect numbers(view_at(places, edge, 1)) == [1]
  expect numbers(view_at(places, ground.edge(start, bearing, halfway + shortfall), 1)) == [2]
}

// NOTES.md allows 4 cm, and each walk's end is rounded by up to 1 cm more.
test "within 50 km, the mark that's nearer on the ground comes first" (seed: u32) {
  var rng = random.new(seed)
  for start in ground.landmarks {
    meters = 50_000.0 * rng.float()
    further = ground.walk(start, 360.0 * rng.float(), meters + 0.06)
    nearer = ground.walk(start, 360.0 * rng.float(), meters)
    expect numbers(view_at([further, nearer], start, 2)) == [2, 1]
  }
}

// The Earth curves more from north to south, so a straight line cuts more off that way.
test "1,000 km away, straight lines can order marks otherwise than the ground, by 14 m" {
  (extra, first) = each((13.0, 2), (14.0, 1))
  places = [ground.walk(east(0), 90.0, 1e6), ground.walk(east(0), 0.0, 1e6 + extra)]
  expect numbers(view_at(places, east(0), 1)) == [MarkNumber(first)]
}

fn random_place(edit rng: random.Rng) -> Place {
  Place {
    latitude: Latitude(Degrees.units(470_000_000 + rng.below(200_000))),
    longitude: Longitude(Degrees.units(80_000_000 + rng.below(200_000))),
  }
}

// A radius of 0 would always be safe, so this also checks that it is worth having.
test "the radius is safe, and at least half of the gap to the next mark" (
  seed: u32,
  size: SetSize,
) {
  var rng = random.new(seed)
  atlas = atlas_of(List.filled_by(60, _ => random_place(edit rng)))
  from = space.point_at(random_place(edit rng))
  view = survey(atlas, from, none, size, _ => true)

  distances =
    atlas.nearest(from, size + 1, _ => true).map(mark => squared_distance(from, mark.point).isqrt())
  expect view.radius >= (distances[size] - distances[size - 1]) / 200 - 1

  for _ in 0..20 {
    (dx, dy, dz) = (rng.float() - 0.5, rng.float() - 0.5, rng.float() - 0.5)
    scale = F64(100 * view.radius) / (dx * dx + dy * dy + dz * dz).sqrt()
    step = [dx, dy, dz].map(part => (part * scale).to_int() else panic("a step is finite"))
    to = Point { x: from.x + step[0], y: from.y + step[1], z: from.z + step[2] }
    expect numbers(survey(atlas, to, none, size, _ => true)).sorted() == numbers(view).sorted()
  }
}

// ## With a range

// The search goes by points alone, so this mark can be placed to the centimeter.
test "a mark is in range just if the meters that it shows are no more than the range" {
  (centimeters, shown) = each((0, 0), (149, 1), (150, 2), (100_049, 1_000), (100_050, 1_001))
  from = Point { x: 0, y: 0, z: 0 }
  mark = Mark { number: 1, place: east(0), point: Point { ..from, x: centimeters } }
  var atlas = Atlas()
  atlas.add(mark)
  expect space.meters_between(from, mark.point) == shown
  for range in [1, 2, 999, 1_000, 1_001] {
    expect survey(atlas, from, Range(range), 1, _ => true).has(1) == (shown <= range)
  }
}

test "the radius ends before a mark of the set could go out of range" {
  view = view_at([east(0.001), east(0.002)], east(0), each(2, 3), range: 300)
  expect numbers(view) == [1, 2] and view.radius == 77
}

test "if the set has room, the radius ends before another mark could come into range" {
  places = [east(0.001), east(0.003)]
  (size, radius) = each((1, 189), (2, 33))
  view = view_at(places, east(0), size, range: 300)
  expect numbers(view) == [1] and view.radius == radius
}

test "an empty set's radius runs to the range of the nearest mark, however the others tie" {
  view = view_at(List.filled(20, east(0.01)) + [east(-0.01)], east(0), each(1, 10), range: 100)
  expect view.marks.is_empty() and view.radius == 1_012
  expect view_at([], east(0), 2, range: 1).radius == anywhere
}

test "the longest range takes in the far side of the Earth" {
  expect numbers(view_at([east(180), east(0)], east(0), 2, range: 20_000_000)) == [2, 1]
}

test "with a range, the radius is safe, and as wide as the gaps around the set allow" (
  seed: u32,
  size: SetSize,
) {
  var rng = random.new(seed)
  atlas = atlas_of(List.filled_by(60, _ => random_place(edit rng)))
  (place, range) = (random_place(edit rng), Range(1 + rng.below(800)))
  from = space.point_at(place)
  view = survey(atlas, from, range, size, _ => true)

  distances =
    atlas.nearest(from, size + 1, _ => true).map(mark => space.meters_between(from, mark.point))
  count = distances[..size].count(meters => meters <= range)
  way_out = if count == 0 { anywhere } else { range - distances[count - 1] }
  way_in = if count < size {
    distances[count] - range
  } else {
    (distances[size] - distances[size - 1]) / 2
  }

  expect view.marks.size == count and view.radius >= min(way_out, way_in) - 2

  for bearing in 0..360 by 10 {
    to = space.point_at(ground.edge(place, F64(bearing), view.radius))
    expect numbers(survey(atlas, to, range, size, _ => true)).sorted() == numbers(view).sorted()
  }
}

// ## With one more mark

// A radius of 0 would always be safe, and would wake every phone.
test "a new mark joins a set just if a search says so, and narrows its radius no more" (
  seed: u32,
  size: SetSize,
) {
  var rng = random.new(seed)
  atlas = atlas_of(List.filled_by(rng.below(40), _ => random_place(edit rng)))
  from = space.point_at(random_place(edit rng))
  range = Range.of(rng.below(1_600) - 400)
  view = survey(atlas, from, range, size, _ => true)
  for _ in 0..20 {
    mark = Mark(100, random_place(edit rng))
    var larger = copy atlas
    larger.add(mark)
    searched = survey(larger, from, range, size, _ => true)
    match view.placing_of(mark, size) {
      :joins_set => expect searched.has(100)
      :stays_out(radius) =>
        expect not searched.has(100) and radius >= min(view.radius, searched.radius)
    }
  }
}
