import random
import ./ground
import ./place { Latitude, Longitude }

fn point(latitude: Latitude, longitude: Longitude) -> Point {
  point_at(Place { latitude, longitude })
}

fn meters(a: Point, b: Point) -> Int { (squared_distance(a, b).isqrt() + 50) / 100 }

test "points match the published axes of WGS 84" {
  expect point(0, 0) == Point { x: 637_813_700, y: 0, z: 0 }
  expect point(0, -90) == Point { x: 0, y: -637_813_700, z: 0 }
  expect point(90, 0) == Point { x: 0, y: 0, z: 635_675_231 }
}

// At 45 degrees, a degree of latitude is 111,132 m, and one of longitude is 78,847 m.
test "a tenth of a degree has its published length" {
  expect meters(point(44.95, 10), point(45.05, 10)) == 11_113
  expect meters(point(-45, 179.95), point(-45, -179.95)) == 7_885
}

test "the date line and each pole have just one point" (latitude: Latitude, longitude: Longitude) {
  expect point(latitude, 180) == point(latitude, -180)
  expect point(90, longitude) == point(90, 0) and point(-90, longitude) == point(-90, 0)
}

// Geoscience Australia's worked example runs from Flinders Peak to Buninyong.
test "the tests' own walk matches a published survey" {
  flinders_peak = Place { latitude: -37.9510334, longitude: 144.4248679 }
  expect ground.walk(flinders_peak, 306.8681583, 54_972.271)
    == Place { latitude: -37.6528211, longitude: 143.9264955 }
}

// The proofs about a radius are about straight lines on the grid, and allow 2 cm for rounding. This
// is what makes them true of a walk.
test "a walk on the ground is never shorter than the line on the grid, nor much longer" (
  seed: u32,
) {
  var rng = random.new(seed)
  for landmark in ground.landmarks {
    for longest in [2, 1_000, 100_000, 20_000_000] {
      start = ground.walk(landmark, 360.0 * rng.float(), F64(rng.below(longest)))
      length = 1 + rng.below(longest)
      end = ground.edge(start, 360.0 * rng.float(), length)
      line = squared_distance(point_at(start), point_at(end))
      expect line <= (100 * length + 2).pow(2)

      // No part of the Earth is more curved than a circle with this radius.
      tightest = 6_335_439.0
      expect F64(line).sqrt() >= 200.0 * tightest * (F64(length) / (2.0 * tightest)).sin() - 4.0
    }
  }
}
