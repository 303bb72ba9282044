// A point on the Earth.

pub type Degrees = Decimal(6)  // The last place is about 10 cm.
pub type Latitude = Degrees where -90 <= it <= 90
pub type Longitude = Degrees where -180 <= it <= 180

pub data Place { latitude: Latitude, longitude: Longitude }

// Reads a text such as "47.61,-122.33". Maps often give more places than we keep, so it rounds.
pub fn Place.read(text: Str) -> Place? {
  (latitude, longitude) = text.cut(',')
  Place {
    latitude: try Latitude.of(try read_degrees(latitude)),
    longitude: try Longitude.of(try read_degrees(try longitude)),
  }
}

fn read_degrees(text: Str) -> Degrees? { Degrees.from_float(try text.to_float(), :half_even) }
