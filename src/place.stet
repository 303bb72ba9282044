// A point on the Earth.

pub type Degrees = Decimal(6)  // The last place is about 10 cm.
pub type Latitude = Degrees where -90 <= it <= 90
pub type Longitude = Degrees where -180 <= it <= 180

pub data Place { latitude: Latitude, longitude: Longitude }

// Reads a text such as "47.61,-122.33". Maps often give more places than we keep, so it rounds.
pub fn Place.read(text: Str) -> Place? {
  (latitude, longitude) = text.cut(',')
  Place {
    latitude: try Latitude.of(try read_degrees(latitude)),
    longitude: try Longitude.of(try read_degrees(try longitude)),
  }
}

fn read_degrees(text: Str) -> Degrees? { Degrees.from_float(try text.to_float(), :half_even) }

pub fn Place.written(self) -> Text {
  "{@latitude.text().without_trailing_zeros()},{@longitude.text().without_trailing_zeros()}"
}

const earth_radius_meters = 6_371_008.8

// No two places are further apart than half of the equator.
pub type Meters = Int where 0 <= it <= 20_100_000

// The distance as the crow flies, by the haversine formula. It's rounded to a whole meter, so what
// a buyer is shown is exactly what's compared.
pub fn Place.meters_to(self, other: Place) -> Meters {
  north = radians(other.latitude - @latitude)
  east = radians(other.longitude - @longitude)
  narrowing = radians(@latitude).cos() * radians(other.latitude).cos()
  squared = haversine(north) + narrowing * haversine(east)

  // For opposite points, rounding can take it just past 1.
  angle = 2.0 * squared.clamp(0.0, 1.0).sqrt().asin()
  (angle * earth_radius_meters).round().to_int(0, 20_100_000)
    else panic("the angle is at most half a turn")
}

fn radians(degrees: Degrees) -> F64 { (F64(degrees.units) / 1e6).to_radians() }
fn haversine(angle: F64) -> F64 { (angle / 2.0).sin().powi(2) }
