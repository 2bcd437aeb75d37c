import random
import ./place { Degrees, Latitude, Longitude, Place }

// The marks are numbered from 1.
fn atlas_of(places: [Place]) -> Atlas {
  var atlas = Atlas()
  for i, place in places { atlas.add(Mark(MarkNumber(i + 1), place)) }
  atlas
}

fn view_at(places: [Place], from: Place, size: SetSize) -> View {
  survey(atlas_of(places), space.point_at(from), size, _ => true)
}

fn numbers(view: View) -> List<MarkNumber> { view.marks.map(mark => mark.number) }

// A thousandth of a degree along the equator is 111.3 m.
fn east(longitude: Longitude) -> Place { Place { latitude: 0, longitude } }

test "the radius runs to where the next mark would be as near" {
  view = view_at([east(0.001), east(0.003)], east(0), 1)
  expect numbers(view) == [1] and view.radius == 222
}

test "a tie goes to the lower number, and leaves no room to move" {
  view = view_at(each([east(0.001), east(-0.001)], [east(-0.001), east(0.001)]), east(0), 1)
  expect numbers(view) == [1] and view.radius == 0
}

test "marks that share a point don't shrink the radius" {
  view = view_at([east(0.001), east(0.001), east(0.003)], east(0), 1)
  expect numbers(view) == [1] and view.radius == 222
}

test "a hunter who follows every mark can go anywhere" {
  expect view_at([], east(0), 2).radius == anywhere
  expect view_at([east(1), east(2)], east(0), 2).radius == anywhere
}

test "a mark beyond the horizon counts" {
  crowd = List.filled(20, east(0.005))
  view = view_at([east(0.001)] + crowd + [east(-0.0051)], east(0), 1)
  expect view.radius == 222 and not view.reaches(space.point_at(east(-0.0051)))
}

fn random_place(edit rng: random.Rng) -> Place {
  Place {
    latitude: Latitude(Degrees.units(470_000_000 + rng.below(200_000))),
    longitude: Longitude(Degrees.units(80_000_000 + rng.below(200_000))),
  }
}

// A radius of 0 would always be safe, so this also checks that it is worth having.
test "the radius is safe, and at least half of the gap to the next mark" (
  seed: u32,
  size: SetSize,
) {
  var rng = random.new(seed)
  atlas = atlas_of(List.filled_by(60, _ => random_place(edit rng)))
  from = space.point_at(random_place(edit rng))
  view = survey(atlas, from, size, _ => true)

  distances =
    atlas.nearest(from, size + 1, _ => true).map(mark => squared_distance(from, mark.point).isqrt())
  expect view.radius >= (distances[size] - distances[size - 1]) / 200 - 1

  for _ in 0..20 {
    (dx, dy, dz) = (rng.float() - 0.5, rng.float() - 0.5, rng.float() - 0.5)
    scale = F64(100 * view.radius) / (dx * dx + dy * dy + dz * dz).sqrt()
    step = [dx, dy, dz].map(part => (part * scale).to_int() else panic("a step is finite"))
    to = Point { x: from.x + step[0], y: from.y + step[1], z: from.z + step[2] }
    expect numbers(survey(atlas, to, size, _ => true)).sorted() == numbers(view).sorted()
  }
}
