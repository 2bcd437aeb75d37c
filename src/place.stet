// Where something is, as a GPS receiver gives it: WGS 84 degrees, to about a centimeter.

pub type Degrees = Decimal(7)
pub type Latitude = Degrees where -90 <= it <= 90
pub type Longitude = Degrees where -180 <= it <= 180

pub data Place { latitude: Latitude, longitude: Longitude }
