import ./place { Latitude, Longitude }

fn point(latitude: Latitude, longitude: Longitude) -> Point {
  point_at(Place { latitude, longitude })
}

fn meters(a: Point, b: Point) -> Int { (squared_distance(a, b).isqrt() + 50) / 100 }

test "points match the published axes of WGS 84" {
  expect point(0, 0) == Point { x: 637_813_700, y: 0, z: 0 }
  expect point(0, -90) == Point { x: 0, y: -637_813_700, z: 0 }
  expect point(90, 0) == Point { x: 0, y: 0, z: 635_675_231 }
}

// At 45 degrees, a degree of latitude is 111,132 m, and one of longitude is 78,847 m.
test "a tenth of a degree has its published length" {
  expect meters(point(44.95, 10), point(45.05, 10)) == 11_113
  expect meters(point(-45, 179.95), point(-45, -179.95)) == 7_885
}

test "the date line and each pole have just one point" (latitude: Latitude, longitude: Longitude) {
  expect point(latitude, 180) == point(latitude, -180)
  expect point(90, longitude) == point(90, 0) and point(-90, longitude) == point(-90, 0)
}
