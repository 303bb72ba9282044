fn meters(from: Str, to: Str) -> Int? { (try Place.read(from)).meters_to(try Place.read(to)) }

// The answers are from another formula (the angle between two vectors), worked out in Python.
test meters {
  "47.6,-122.3", "47.6,-122.3"        => 0
  "47.6,-122.3", "47.60001,-122.3"    => 1
  "47.6,-122.3", "47.61,-122.33"      => 2_509
  "51.5074,-0.1278", "48.8566,2.3522" => 343_557
  "-16.8,179.99", "-16.8,-179.99"     => 2_129
  "90,0", "90,120"                    => 0
  "10,20", "-10,-160"                 => 20_015_114
}

test "a distance is the same in both directions" (a: Place, b: Place) {
  expect a.meters_to(b) == b.meters_to(a)
}

test "a place reads back as it was written" (place: Place) {
  expect Place.read(place.written()) == place
}

test "a place is rounded to the nearest millionth of a degree" {
  expect Place.read("1.0000004,1.0000006") == Place { latitude: 1.0, longitude: 1.000001 }
}
