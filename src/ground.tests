// Walks on the WGS 84 ellipsoid, for tests. It shares nothing with `space`, so that it can check
// it.
import math { pi }
import ./place { Degrees, Latitude, Longitude, Place }

const major_axis = 6_378_137.0
const minor_axis = 6_356_752.314245

fn to_degrees(radians: F64) -> Degrees {
  Degrees.units((radians * 180.0 / pi * 1e7).round().to_int() else panic("an angle is finite"))
}

// Returns where a straight walk ends, to within a centimeter, by Vincenty's direct formula. The
// bearing is in degrees, clockwise from north.
pub fn walk(start: Place, bearing: F64, meters: F64) -> Place {
  f = 1.0 - minor_axis / major_axis
  latitude = F64(start.latitude).to_radians()
  reduced = ((1.0 - f) * latitude.sin()).atan2(latitude.cos())
  (sin_u, cos_u) = (reduced.sin(), reduced.cos())
  (east, north) = (bearing.to_radians().sin(), bearing.to_radians().cos())
  first_arc = sin_u.atan2(cos_u * north)
  sin_alpha = cos_u * east
  cos2_alpha = 1.0 - sin_alpha.powi(2)
  u2 = cos2_alpha * ((major_axis / minor_axis).powi(2) - 1.0)
  a = 1.0 + u2 / 16_384.0 * (4_096.0 + u2 * (-768.0 + u2 * (320.0 - 175.0 * u2)))
  b = u2 / 1_024.0 * (256.0 + u2 * (-128.0 + u2 * (74.0 - 47.0 * u2)))

  var arc = meters / (minor_axis * a)
  for _ in 0..6 {
    m = (2.0 * first_arc + arc).cos()
    inner = arc.cos() * (2.0 * m * m - 1.0)
      - b / 6.0 * m * (4.0 * arc.sin().powi(2) - 3.0) * (4.0 * m * m - 3.0)
    arc = meters / (minor_axis * a) + b * arc.sin() * (m + b / 4.0 * inner)
  }

  middle = (2.0 * first_arc + arc).cos()
  across = sin_u * arc.sin() - cos_u * arc.cos() * north
  end_latitude = (sin_u * arc.cos() + cos_u * arc.sin() * north).atan2(
    (1.0 - f) * (sin_alpha.powi(2) + across.powi(2)).sqrt()
  )
  c = f / 16.0 * cos2_alpha * (4.0 + f * (4.0 - 3.0 * cos2_alpha))
  lag = arc + c * arc.sin() * (middle + c * arc.cos() * (2.0 * middle.powi(2) - 1.0))
  end_longitude = F64(start.longitude).to_radians()
    + (arc.sin() * east).atan2(cos_u * arc.cos() - sin_u * arc.sin() * north)
    - (1.0 - c) * f * sin_alpha * lag

  Place {
    latitude: Latitude(to_degrees(end_latitude)),
    longitude: Longitude(to_degrees(end_longitude.sin().atan2(end_longitude.cos()))),
  }
}

// Returns a place at the edge of a radius. It's a centimeter short, since a Place is rounded.
pub fn edge(center: Place, bearing: F64, radius: Int) -> Place {
  if radius == 0 { center } else { walk(center, bearing, F64(radius) - 0.01) }
}

// The equator, the date line, the poles and their surroundings, and somewhere ordinary.
pub const landmarks = [
  Place { latitude: 0, longitude: 0 },
  Place { latitude: 0, longitude: 180 },
  Place { latitude: -16.8, longitude: -179.9999 },
  Place { latitude: 90, longitude: 0 },
  Place { latitude: -90, longitude: 45 },
  Place { latitude: 89.99, longitude: 170 },
  Place { latitude: 51.5, longitude: -0.12 },
]
