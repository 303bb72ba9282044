// What a buyer is looking for: firm limits, and preferences among the homes that meet them.
import ./frontier { Costs, Entry, max_preferences }
import ./home { Home }
import ./place { Place }

const max_limits = 16

pub type Feature = price | area | beds | baths | year

// A number that every home has.
pub type Measure = feature(Feature) | distance(Place)
pub type Amount = Int where 0 <= it <= 2_000_000_000

pub type Limit = at_least(Measure, Amount) | at_most(Measure, Amount)
pub type Direction = min | max
pub data Preference { direction: Direction, measure: Measure }

pub data Search { limits: List<Limit>, preferences: List<Preference> }
  where limits.size <= max_limits and 1 <= preferences.size <= max_preferences

pub fn Search.of(take limits: List<Limit>, take preferences: List<Preference>) -> Search? {
  if limits.size > max_limits or not (1 <= preferences.size <= max_preferences) { return none }
  Search { limits, preferences }
}

pub fn Measure.of_home(self, home: Home) -> Amount {
  match self {
    :feature(:price) => home.price
    :feature(:area) => home.area
    :feature(:beds) => home.beds
    :feature(:baths) => home.baths
    :feature(:year) => home.year
    :distance(place) => home.place.meters_to(place)
  }
}

fn Limit.admits(self, home: Home) -> Bool {
  match self {
    :at_least(measure, amount) => measure.of_home(home) >= amount
    :at_most(measure, amount) => measure.of_home(home) <= amount
  }
}

fn Preference.cost(self, home: Home) -> i32 {
  amount = i32(@measure.of_home(home))
  match @direction {
    :min => amount
    :max => -amount
  }
}

// Returns how an offer of this home competes, or none if it's outside the limits.
pub fn Search.entry(self, offer: Int, home: Home) -> Entry? {
  claim (result is not none) == every limit in @limits {
    match limit {
      :at_least(measure, amount) => amount <= measure.of_home(home)
      :at_most(measure, amount) => measure.of_home(home) <= amount
    }
  }

  claim if result is some(entry) {
    entry.offer == offer and every i in 0..max_preferences {
      entry.costs[i] == if i < @preferences.size { @preferences[i].cost(home) } else { 0 }
    }
  }

  if not @limits.all(limit => limit.admits(home)) { return none }

  var costs: Costs = [0; max_preferences]
  for i, preference in @preferences { costs[i] = preference.cost(home) }
  Entry { offer, costs }
}

spec fn Preference.favors(self, winner: Home, loser: Home) -> Bool {
  match @direction {
    :min => @measure.of_home(winner) < @measure.of_home(loser)
    :max => @measure.of_home(winner) > @measure.of_home(loser)
  }
}

// One home beats another just when it's worse on no preference, and better on one.
pub proof fn entries_compare_as_homes_do(
  search: Search,
  a: Home,
  a_offer: Int,
  b: Home,
  b_offer: Int,
) {
  claim if search.entry(a_offer, a) is some(first) and search.entry(b_offer, b) is some(second) {
    frontier.dominates(first, second)
      == ((every preference in search.preferences { not preference.favors(b, a) })
        and (any preference in search.preferences { preference.favors(a, b) }))
  }
}
