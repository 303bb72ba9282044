import ./samples

fn Search.ranks_above(self, a: Home, b: Home) -> Bool? {
  (try @entry(1, a)).beats(try @entry(2, b))
}

test "a limit includes its own value" {
  limits: List<Limit> = [:at_least(:feature(:area), 100), :at_most(:feature(:price), 500)]
  search = Search {
    limits,
    preferences: [Preference { direction: :min, measure: :feature(:price) }],
  }

  expect search.entry(1, samples.home("a", 500, 100)) is not none
  expect search.entry(1, samples.home("a", 501, 100)) is none
  expect search.entry(1, samples.home("a", 500, 99)) is none
}

test "a preference looks at its own feature, in its own direction" {
  less = samples.home("a", 500, 100)
  changed = each(Feature.all)
  more = match changed {
    :price => Home { ..less, price: 501 }
    :area => Home { ..less, area: 101 }
    :beds => Home { ..less, beds: 4 }
    :baths => Home { ..less, baths: 3 }
    :year => Home { ..less, year: 1991 }
  }

  wanted = each(Feature.all)
  direction = each(Direction.all)
  search = Search { limits: [], preferences: [Preference { direction, measure: :feature(wanted) }] }
  expect search.ranks_above(less, more) == (wanted == changed and direction is :min)
  expect search.ranks_above(more, less) == (wanted == changed and direction is :max)
}

test "a home that's nearer to work wins" {
  work = Place { latitude: 47.7, longitude: -122.3 }
  search = Search {
    limits: [],
    preferences: [Preference { direction: :min, measure: :distance(work) }],
  }

  far = samples.home("a", 500, 100)
  expect search.ranks_above(Home { ..far, place: Place { ..work, latitude: 47.75 } }, far) == true
}
