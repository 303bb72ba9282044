import ./search { Preference }

const cheapest = Search {
  limits: [],
  preferences: [Preference { direction: :min, measure: :feature(:price) }],
}

const start = Moment.from_seconds(1_800_000_000)
const expiry = start + 24h * 180

fn key(number: Int) -> KeyHash { search_key.hash("{number}") }

fn searches_of(count: Size) -> SavedSearches {
  var searches = SavedSearches.new()
  for i in 0..count { searches.add(key(i), cheapest, 0, count, start) }
  searches
}

test "a search is found, and takes room, until the moment that it expires" {
  var searches = searches_of(1)
  expect searches.get(key(0), expiry - 1ms) is not none and searches.get(key(0), expiry) is none
  expect searches.add(key(1), cheapest, 0, 1, expiry - 1ms) fails :too_many
  searches.add(key(1), cheapest, 0, 1, expiry)
  expect searches.by_key.all().keys() == [key(1)]
}

test "expired searches take no room, even if there are too many to clear away at once" {
  var searches = searches_of(batch_size + 5)
  expect searches.add(key(-1), cheapest, 0, 1, expiry) succeeds
  expect searches.add(key(-2), cheapest, 0, 1, expiry) fails :too_many
}

test "a longer span brings nothing back, however much had expired" {
  var searches = searches_of(batch_size + 5)
  _ = searches.mark_seen(key(7), 0, 0, start + 1s)
  longest = Duration.from_seconds(Int.max_value())
  while searches.span != longest { searches.move_to_span(longest, expiry) }
  expect searches.by_key.all().keys() == [key(7)]
  expect searches.get(key(7), expiry + 24h * 365_000) is not none
}
