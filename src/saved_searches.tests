import server/saved_state
import ./search { Preference }

const cheapest = Search {
  limits: [],
  preferences: [Preference { direction: :min, measure: :feature(:price) }],
}

const start = Moment.from_seconds(1_800_000_000)
const expiry = start + 24h * 180

fn key(number: Int) -> KeyHash { search_key.hash("{number}") }

fn searches_of(count: Size) -> SavedSearches {
  var searches = SavedSearches.new()
  for i in 0..count { searches.add(key(i), cheapest, 0, count, start) }
  searches
}

test "a search is found, and takes room, until the moment that it expires" {
  var searches = searches_of(1)
  expect searches.get(key(0), expiry - 1ms) is not none and searches.get(key(0), expiry) is none
  expect searches.add(key(1), cheapest, 0, 1, expiry - 1ms) fails :too_many
  searches.add(key(1), cheapest, 0, 1, expiry)
  expect searches.by_key.all().keys() == [key(1)]
}

test "expired searches take no room, even if there are too many to clear away at once" {
  var searches = searches_of(batch_size + 5)
  expect searches.add(key(-1), cheapest, 0, 1, expiry) succeeds
  expect searches.add(key(-2), cheapest, 0, 1, expiry) fails :too_many
}

test "a longer span brings nothing back, however much had expired" {
  var searches = searches_of(batch_size + 5)
  _ = searches.mark_seen(key(7), 0, 0, start + 1s)
  longest = Duration.from_seconds(Int.max_value())
  while searches.span != longest { searches.move_to_span(longest, expiry) }
  expect searches.by_key.all().keys() == [key(7)]
  expect searches.get(key(7), expiry + 24h * 365_000) is not none
}

fn is_allowed(make_edit: fn(edit SavedSearch)) -> Bool {
  var before = market.Market.new()
  before.searches.add(key(0), cheapest, 5, 1, start)
  var after = copy before, tx = saved_state.fake_tx("", start)
  _ = after.searches.by_key.update(key(0), saved => make_edit(edit saved))
  saved_state.run_rules(before, after, edit tx)
  tx.broken_rule is none
}

test "the store refuses to move a mark back, or to change a search's terms" {
  expect is_allowed(saved => { saved.mark = 6 })
  expect not is_allowed(saved => { saved.mark = 4 })
  expect not is_allowed(saved => {
    saved.search = Search { ..cheapest, limits: [:at_most(:feature(:price), 1)] }
  })
}
