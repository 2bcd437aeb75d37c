// Places as points in space, in whole centimeters from the Earth's center. Distances between them
// compare exactly, and the poles and the date line need no special cases.
part proofs/space

import ./place { Place }

// These define the WGS 84 ellipsoid.
const equatorial_radius = 637_813_700.0
const flattening = 1.0 / 298.257223563

const max_coordinate = 640_000_000

pub type Coordinate = Int where -max_coordinate <= it <= max_coordinate
pub type SquaredLength = Int where 0 <= it <= 12 * max_coordinate * max_coordinate
pub data Point { x: Coordinate, y: Coordinate, z: Coordinate }

fn round_to_coordinate(centimeters: F64) -> Coordinate {
  centimeters.round().to_int(-max_coordinate, max_coordinate) else panic("a place is on Earth")
}

// Returns the point at sea level.
pub fn point_at(place: Place) -> Point {
  latitude = F64(place.latitude).to_radians()
  longitude = F64(place.longitude).to_radians()
  eccentricity_squared = flattening * (2.0 - flattening)
  normal = equatorial_radius / (1.0 - eccentricity_squared * latitude.sin().powi(2)).sqrt()
  Point {
    x: round_to_coordinate(normal * latitude.cos() * longitude.cos()),
    y: round_to_coordinate(normal * latitude.cos() * longitude.sin()),
    z: round_to_coordinate(normal * (1.0 - eccentricity_squared) * latitude.sin()),
  }
}

spec fn square(n: Int) -> Int { n * n }

// The square of the straight line between two points. Claims use this, and code doesn't.
pub spec fn separation(a: Point, b: Point) -> Int {
  square(a.x - b.x) + square(a.y - b.y) + square(a.z - b.z)
}

pub spec fn is_within(a: Point, b: Point, centimeters: Int) -> Bool {
  0 <= centimeters and separation(a, b) <= square(centimeters)
}

pub fn squared_distance(a: Point, b: Point) -> SquaredLength {
  claim result == separation(a, b)

  (dx, dy, dz) = (a.x - b.x, a.y - b.y, a.z - b.z)
  dx * dx + dy * dy + dz * dz
}

// The distance that a hunter is shown, which is to the nearest meter.
pub fn meters_between(a: Point, b: Point) -> Int {
  claim result == 0 or square(100 * result - 50) <= separation(a, b)
  claim result >= 0 and separation(a, b) < square(100 * result + 50)

  (squared_distance(a, b).isqrt() + 50) / 100
}

// A box whose sides are parallel to the axes.
pub data Bounds { low: Point, high: Point }

pub const empty_bounds = Bounds {
  low: Point { x: max_coordinate, y: max_coordinate, z: max_coordinate },
  high: Point { x: -max_coordinate, y: -max_coordinate, z: -max_coordinate },
}

pub spec fn Bounds.contains(self, point: Point) -> Bool {
  @low.x <= point.x <= @high.x and @low.y <= point.y <= @high.y and @low.z <= point.z <= @high.z
}

pub fn Bounds.joined(self, other: Bounds) -> Bounds {
  Bounds { low, high } = other
  Bounds {
    low: Point { x: min(@low.x, low.x), y: min(@low.y, low.y), z: min(@low.z, low.z) },
    high: Point { x: max(@high.x, high.x), y: max(@high.y, high.y), z: max(@high.z, high.z) },
  }
}

pub fn Bounds.including(self, point: Point) -> Bounds {
  @joined(Bounds { low: point, high: point })
}

pub fn Bounds.squared_distance(self, from: Point) -> SquaredLength {
  claim every point: Point {
    if @contains(point) { result <= separation(from, point) }
  }

  closest = Point {
    x: max(@low.x, min(from.x, @high.x)),
    y: max(@low.y, min(from.y, @high.y)),
    z: max(@low.z, min(from.z, @high.z)),
  }

  prove every point: Point {
    if @contains(point) { separation(from, closest) <= separation(from, point) }
  } by {
    square_grows(from.x - closest.x, from.x - point.x)
    square_grows(from.y - closest.y, from.y - point.y)
    square_grows(from.z - closest.z, from.z - point.z)
  }

  squared_distance(from, closest)
}
