// What a buyer is looking for: firm limits, and preferences among the homes that meet them.
import ./frontier { Costs, Entry, max_preferences }
import ./home { Home, HomeId }
import ./market { OfferNumber }
import ./place { Meters, Place }

const max_limits = 16
const max_ruled_out = 100

pub type Feature = price | area | beds | baths | year

// A number that every home has.
pub type Measure = feature(Feature) | distance(Place)
pub type Amount = Int where 0 <= it <= 2_000_000_000

pub type Limit = at_least(Measure, Amount) | at_most(Measure, Amount)
pub type Direction = min | max
pub data Preference { direction: Direction, measure: Measure }

pub data Search {
  limits: List<Limit>,
  preferences: List<Preference>,
  ruled_out: List<HomeId> = [],  // These homes are outside the limits too, so they beat nothing.
}
  where limits.size <= max_limits
    and 1 <= preferences.size <= max_preferences
    and ruled_out.size <= max_ruled_out

pub fn Search.of(
  take limits: List<Limit>,
  take preferences: List<Preference>,
  take ruled_out: List<HomeId>,
) -> Search? {
  if limits.size > max_limits or not (1 <= preferences.size <= max_preferences) { return none }
  if ruled_out.size > max_ruled_out { return none }
  Search { limits, preferences, ruled_out }
}

pub fn Measure.of_home(self, home: Home) -> Amount {
  claim result == @amount(home)

  match self {
    :feature(:price) => home.price
    :feature(:area) => home.area
    :feature(:beds) => home.beds
    :feature(:baths) => home.baths
    :feature(:year) => home.year
    :distance(place) => home.place.meters_to(place)
  }
}

fn Limit.admits(self, home: Home) -> Bool {
  match self {
    :at_least(measure, amount) => measure.of_home(home) >= amount
    :at_most(measure, amount) => measure.of_home(home) <= amount
  }
}

fn Preference.cost(self, home: Home) -> i32 {
  amount = i32(@measure.of_home(home))
  match @direction {
    :min => amount
    :max => -amount
  }
}

// Returns how an offer of this home competes, or none if it's outside the limits.
pub fn Search.entry(self, offer: OfferNumber, home: Home) -> Entry? {
  claim (result is not none) == @admits(home)
  claim if result is some(entry) { entry.offer == offer and @rates(home, entry) }

  if not @limits.all(limit => limit.admits(home)) or @ruled_out.has(home.id) { return none }

  var costs: Costs = [0; max_preferences]
  for i, preference in @preferences { costs[i] = preference.cost(home) }
  Entry { offer, costs }
}

// ## The spec's words

// A proof can't see that the formula for a distance always returns. It reads this as none if not.
fn known_meters(from: Place, to: Place) -> Meters? { from.meters_to(to) }

spec fn Measure.amount(self, home: Home) -> Amount {
  match self {
    :feature(:price) => home.price
    :feature(:area) => home.area
    :feature(:beds) => home.beds
    :feature(:baths) => home.baths
    :feature(:year) => home.year
    :distance(place) => known_meters(home.place, place) else 0
  }
}

pub spec fn Search.admits(self, home: Home) -> Bool {
  (every id in @ruled_out { id != home.id }) and every limit in @limits {
    match limit {
      :at_least(measure, amount) => amount <= measure.amount(home)
      :at_most(measure, amount) => measure.amount(home) <= amount
    }
  }
}

// One home beats another just when it's worse on no preference, and better on one.
pub spec fn Search.beats(self, winner: Home, loser: Home) -> Bool {
  opaque

  (every preference in @preferences { not preference.favors(loser, winner) })
    and (any preference in @preferences { preference.favors(winner, loser) })
}

spec fn Preference.favors(self, winner: Home, loser: Home) -> Bool {
  match @direction {
    :min => @measure.amount(winner) < @measure.amount(loser)
    :max => @measure.amount(winner) > @measure.amount(loser)
  }
}

// ## How entries stand for homes

pub spec fn Search.rates(self, home: Home, entry: Entry) -> Bool {
  opaque

  every i in 0..max_preferences {
    entry.costs[i] == match @preferences.get(i) {
      some(Preference { direction: :min, measure }) => measure.amount(home)
      some(Preference { direction: :max, measure }) => -measure.amount(home)
      none => 0
    }
  }
}

pub proof fn home_has_one_rating(search: Search, home: Home, first: Entry, second: Entry) {
  about search.rates(home, first), search.rates(home, second)
  claim if search.rates(home, first) and search.rates(home, second) { first.costs == second.costs }
}

pub proof fn entries_compare_as_homes_do(
  search: Search,
  a: Home,
  first: Entry,
  b: Home,
  second: Entry,
) {
  about search.rates(a, first), search.rates(b, second), frontier.dominates(first, second)
  claim if search.rates(a, first) and search.rates(b, second) {
    frontier.dominates(first, second) == search.beats(a, b)
  }
}
