const listing =
  "LIST m-1 price=450000 area=1200 beds=3 baths=2 year=1990 at=47.61,-122.33 address=12 Elm St"

test "a listing has each of its fields" {
  expect parse(listing) == :change(:list(Home {
    id: "m-1",
    price: 450_000,
    area: 1_200,
    beds: 3,
    baths: 2,
    year: 1990,
    place: Place { latitude: 47.61, longitude: -122.33 },
    address: "12 Elm St",
  }))
}

// Returns why the listing is rejected once a part of it has been replaced.
fn rejection_with(part: Str, replacement: Str) -> Rejection? {
  _ = parse(listing.replace(part, replacement)) catch reason { return reason }
  none
}

test rejection_with {
  "LIST", "list"                     => :unknown
  "m-1", "m_1"                       => :bad_id
  "m-1", "m".repeat(32)              => none
  "m-1", "m".repeat(33)              => :bad_id
  "450000", "0"                      => :bad_number
  "450000", "-5"                     => :bad_number
  "450000", "2000000000"             => none
  "450000", "2000000001"             => :bad_number
  "450000", "99999999999999999999"   => :bad_number
  "baths=2", "baths=2.5"             => :bad_number
  "beds=3 baths=2", "baths=2 beds=3" => :syntax
  " year=1990", ""                   => :syntax
  " address=12 Elm St", ""           => :syntax
  "47.61", "47.610000000123"         => none
  "47.61", "90.1"                    => :bad_place
  "47.61", "nan"                     => :bad_place
  "-122.33", "-180.1"                => :bad_place
  ",-122.33", ""                     => :bad_place
  "12 Elm St", " "                   => :bad_address
  "12 Elm St", "12 Rue Molière"      => none
  "12 Elm St", "x\rSOLD m-2"         => :bad_address
  "12 Elm St", "x".repeat(201)       => :bad_address
}

expect parse("PRICE m-1 440000") == :change(:reprice("m-1", 440_000))
expect parse("SOLD m-1") == :change(:sell("m-1"))
expect parse("WITHDRAW m-1") == :change(:withdraw("m-1"))
expect parse("PRICE m-1 0") fails :bad_number
expect parse("SOLD m-1 m-2") fails :syntax
