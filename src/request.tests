const listing =
  "LIST m-1 price=450000 area=1200 beds=3 baths=2 year=1990 at=47.61,-122.33 address=12 Elm St"

test "a listing has each of its fields" {
  expect parse(listing) == :change(:list(Home {
    id: "m-1",
    price: 450_000,
    area: 1_200,
    beds: 3,
    baths: 2,
    year: 1990,
    place: Place { latitude: 47.61, longitude: -122.33 },
    address: "12 Elm St",
  }))
}

// Returns why the listing is rejected once a part of it has been replaced.
fn rejection_with(part: Str, replacement: Str) -> Rejection? {
  _ = parse(listing.replace(part, replacement)) catch reason { return reason }
  none
}

test rejection_with {
  "LIST", "list"                        => :unknown
  "m-1", "m_1"                          => :bad_id
  "m-1", "m".repeat(32)                 => none
  "m-1", "m".repeat(33)                 => :bad_id
  "450000", "0"                         => :bad_number
  "450000", "-5"                        => :bad_number
  "450000", "2000000000"                => none
  "450000", "2000000001"                => :bad_number
  "450000", "99999999999999999999"      => :bad_number
  "area=1200", "area=0"                 => :bad_number
  "area=1200", "area=1000000"           => none
  "area=1200", "area=1000001"           => :bad_number
  "beds=3 baths=2", "beds=0 baths=1000" => none
  "beds=3", "beds=1001"                 => :bad_number
  "baths=2", "baths=1001"               => :bad_number
  "1990", "0"                           => :bad_number
  "1990", "9999"                        => none
  "1990", "10000"                       => :bad_number
  "baths=2", "baths=2.5"                => :bad_number
  "beds=3 baths=2", "baths=2 beds=3"    => :syntax
  " year=1990", ""                      => :syntax
  " address=12 Elm St", ""              => :syntax
  "47.61", "47.610000000123"            => none
  "47.61", "90.1"                       => :bad_place
  "47.61", "nan"                        => :bad_place
  "-122.33", "-180.1"                   => :bad_place
  ",-122.33", ""                        => :bad_place
  "12 Elm St", " "                      => :bad_address
  "12 Elm St", "12 Rue Molière"         => none
  "12 Elm St", "x\rSOLD m-2"            => :bad_address
  "12 Elm St", "x".repeat(201)          => :bad_address
}

expect parse("PRICE m-1 440000") == :change(:reprice("m-1", 440_000))
expect parse("SOLD m-1") == :change(:sell("m-1"))
expect parse("SOLD M-1") == :change(:sell("M-1"))
expect parse("WITHDRAW m-1") == :change(:withdraw("m-1"))
expect parse("PRICE m-1 0") fails :bad_number
expect parse(concat(["SOLD m-", [0xff]])) fails :bad_text
expect parse("SOLD m-1 m-2") fails :syntax
expect parse(each("AGENT", "PRICE", "SOLD", "WITHDRAW") + each("", " 1 2 3")) fails :syntax
expect parse(each("PRICE m-1", "SHOW all", "UNSUBSCRIBE all")) fails :syntax

test "a search has limits and preferences, in any order" {
  work = Measure.distance(Place { latitude: 47.6, longitude: -122.3 })
  expect parse("SUBSCRIBE beds>=3 max:area distance(47.6,-122.3)<=9000 min:distance(47.6,-122.3)")
    == :subscribe(Search {
      limits: [:at_least(:feature(:beds), 3), :at_most(work, 9_000)],
      preferences: [
        Preference { direction: :max, measure: :feature(:area) },
        Preference { direction: :min, measure: work },
      ],
    })
}

test "a search keeps each of its terms, however many it has" {
  (limit_count, preference_count) = (each(0..=16), each(1..=8))
  floors = List.filled_by(limit_count, i => "beds>={i}").join(" ")
  :subscribe(search) =
    parse("SUBSCRIBE {floors} {distances(preference_count)}") else panic("that's a subscription")
  expect search.limits == List.filled_by(limit_count, i => Limit.at_least(:feature(:beds), i))
  expect search.preferences
    == List.filled_by(preference_count, i => parse_preference("min:distance({i},0)"))
}

fn search_rejection(terms: Str) -> Rejection? {
  _ = parse("SUBSCRIBE {terms}") catch reason { return reason }
  none
}

fn distances(count: Size) -> Text { List.filled_by(count, i => "min:distance({i},0)").join(" ") }

test search_rejection {
  ""                                  => :bad_search
  "price<=5"                          => :bad_search
  "min:price max:price"               => :bad_search
  distances(8)                        => none
  distances(9)                        => :bad_search
  "min:price" + " beds>=1".repeat(16) => none
  "min:price" + " beds>=1".repeat(17) => :bad_search
  "min:price beds>3"                  => :syntax
  "least:price"                       => :syntax
  "min"                               => :syntax
  "min:pool"                          => :bad_measure
  "min:distance(1,2"                  => :bad_measure
  "min:distance(91,0)"                => :bad_place
  "min:price beds>="                  => :bad_number
  "min:price price<=2000000001"       => :bad_number
}

test "a search can rule out 100 ids besides its other limits, and a repeat counts each time" {
  others = "min:price" + " beds>=1".repeat(each(0, 16))
  expect search_rejection(others + " not:c".repeat(100)) is none
  expect search_rejection(others + " not:c".repeat(101)) == :bad_search
}

test "all that follows not: has to be an id" {
  expect search_rejection("min:price not:{"m".repeat(32)}") is none
  malformed: List<Text> = ["", "c,d", "é", "not:c", "price<=5", "beds>=1", "m".repeat(33)]
  for id in malformed { expect search_rejection("min:price not:{id}") == :bad_id }
}

const key = "0123456789abcdef0123456789abcdef"

expect parse("SAVE min:price") == :save(parse_search(["min:price"]))
expect parse("SAVE") fails :bad_search
expect parse("RESUME {key}") == :resume(search_key.hash(key))
expect parse("FORGET {key}") == :forget(search_key.hash(key))
expect parse("SEEN 0") == :seen(0)
expect parse(each("SEEN -1", "SEEN last", "SEEN 99999999999999999999")) fails :bad_number
expect parse(each("RESUME", "SEEN", "FORGET") + each("", " 1 2")) fails :syntax

test "a key is 32 lowercase hex digits" {
  command = each("RESUME", "FORGET")
  malformed: List<Text> = [key[1..], "{key}0", key.upper_ascii(), key.replace("f", "g")]
  for word in malformed { expect parse("{command} {word}") fails :bad_key }
}
