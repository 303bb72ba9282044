// A slow, plain model of the spec, which says exactly what lines a buyer is sent. It calls none of
// the broker's code. There are few values, so that ties and collisions are common.
import random

pub type Id = a | b | c | d | e | f | g | h
pub type Level = Int where 1 <= it <= 4

// A point on a grid, with a tenth of a degree for each step.
pub data Spot { north: Level, west: Level }
pub data Facts { price: Level, area: Level, beds: Level, baths: Level, year: Level, spot: Spot }

fn Spot.written(self) -> Text { "47.{@north},-122.{@west}" }

// The point in space, on a globe whose radius is 1.
fn Spot.vector(self) -> (F64, F64, F64) {
  latitude = (47.0 + F64(@north) / 10.0).to_radians()
  longitude = (-122.0 - F64(@west) / 10.0).to_radians()
  (latitude.cos() * longitude.cos(), latitude.cos() * longitude.sin(), latitude.sin())
}

// This goes by the straight line through the Earth, which isn't the broker's formula.
fn Spot.meters_to(self, other: Spot) -> Int {
  (ours, theirs) = (@vector(), other.vector())
  squared = (ours.0 - theirs.0).powi(2) + (ours.1 - theirs.1).powi(2) + (ours.2 - theirs.2).powi(2)
  (2.0 * (squared.sqrt() / 2.0).asin() * 6_371_008.8).round().to_int() else panic("it's finite")
}

// ## The market

// If the home isn't available, each step lists it with these facts.
pub type Action = reprice | sell | withdraw
pub data Step { id: Id, action: Action, facts: Facts }

// A home is known by the event that listed it, since its id can be used again. Its offer dates from
// that event, or the one that last changed its price.
data Listing { id: Id, facts: Facts, listed: Int, since: Int }

// The available homes after an event, and the step that caused it.
data Event { homes: List<Listing>, step: Step? }
pub type World { events: List<Event> = [Event { homes: [], step: none }] }

pub fn World.new() -> World { World {} }
pub fn World.last_event(self) -> Int { @events.size - 1 }

// Returns the agent's request.
pub fn World.take_step(edit self, step: Step) -> Text {
  Step { id, action, facts } = step
  homes = copy @events[@last_event()].homes
  others = homes.filter(home => home.id != id)
  since = @last_event() + 1
  match (homes.first_where(home => home.id == id), action) {
    (none, _) => {
      listing = Listing { id, facts, listed: since, since }
      @events.push(Event { homes: others + [listing], step })
      "LIST {listing.written(distances: "")}"
    }
    (some(home), :reprice) => {
      repriced = Listing { ..home, facts: Facts { ..home.facts, price: facts.price }, since }
      if facts.price != home.facts.price {
        @events.push(Event { homes: others + [repriced], step })
      }

      "PRICE {id} {facts.price}"
    }
    (some(_), :sell | :withdraw) => {
      @events.push(Event { homes: others, step })
      if action is :sell { "SOLD {id}" } else { "WITHDRAW {id}" }
    }
  }
}

fn Listing.written(self, distances: Str) -> Text {
  Facts { price, area, beds, baths, year, spot } = @facts
  "{@id} price={price} area={area} beds={beds} baths={baths} year={year} at={spot.written()}"
    + "{distances} address={@id} Street"
}

// ## Searches

type Quality = price | area | beds | baths | year | distance(Spot)

fn Quality.written(self) -> Text {
  if self is :distance(spot) { "distance({spot.written()})" } else { "{self}" }
}

fn Quality.of(self, home: Listing) -> Int {
  match self {
    :price => home.facts.price
    :area => home.facts.area
    :beds => home.facts.beds
    :baths => home.facts.baths
    :year => home.facts.year
    :distance(spot) => home.facts.spot.meters_to(spot)
  }
}

type Term =
  | at_least(Quality, Int)
  | at_most(Quality, Int)
  | ruled_out(Id)
  | least(Quality)
  | most(Quality)

pub type Wish { terms: List<Term> }

pub fn Wish.request(self) -> Text {
  words = @terms.map(term => match term {
    :at_least(quality, amount) => "{quality.written()}>={amount}"
    :at_most(quality, amount) => "{quality.written()}<={amount}"
    :ruled_out(id) => "not:{id}"
    :least(quality) => "min:{quality.written()}"
    :most(quality) => "max:{quality.written()}"
  })

  "SUBSCRIBE {words.join(" ")}"
}

fn Wish.admits(self, home: Listing) -> Bool {
  @terms.all(term => match term {
    :at_least(quality, amount) => quality.of(home) >= amount
    :at_most(quality, amount) => quality.of(home) <= amount
    :ruled_out(id) => home.id != id
    :least(_) | :most(_) => true
  })
}

// Here more is better.
fn Wish.scores(self, home: Listing) -> List<Int> {
  @terms.filter_map(term => match term {
    :least(quality) => some(-quality.of(home))
    :most(quality) => some(quality.of(home))
    :at_least(_, _) | :at_most(_, _) | :ruled_out(_) => none
  })
}

fn Wish.beats(self, winner: Listing, loser: Listing) -> Bool {
  (ours, theirs) = (@scores(winner), @scores(loser))
  (every i, score in ours { score >= theirs[i] }) and (any i, score in ours { score > theirs[i] })
}

// The unbeaten homes, best first.
fn Wish.list(self, event: Event) -> List<Listing> {
  admitted = event.homes.filter(home => @admits(home))
  admitted
    .filter(home => not admitted.any(other => @beats(other, home)))
    .sorted_by(home => @scores(home).map(score => -score) + [home.since])
}

// ## What a buyer is sent

fn Wish.describe(self, home: Listing) -> Text {
  var distances = ""
  for term in @terms {
    if term is :least(quality) | :most(quality) and quality is :distance(_) {
      distances.add(" {quality.written()}={quality.of(home)}")
    }
  }

  home.written(distances)
}

pub fn Wish.whole_list(self, world: World, event: Int) -> List<Text> {
  homes = @list(world.events[event])
  ["OK {event} {homes.size}"] + homes.map(home => "HOME {@describe(home)}")
}

// This is empty if the event leaves the list as it was.
pub fn Wish.notice(self, world: World, event: Int) -> List<Text> {
  (was, now) = (@list(world.events[event - 1]), @list(world.events[event]))
  Step { id, action, .. } = world.events[event].step else panic("each event has a step")
  was_on_list = was.any(home => home.id == id)

  var lines = List<Text>()
  match world.events[event].homes.first_where(home => home.id == id) {
    some(home) if now.has(home) =>
      lines.push("{if was_on_list { "REPRICED" } else { "ARRIVED" }} {@describe(home)}")
    _ if not was_on_list => {}
    some(home) if @admits(home) => {
      winner = now.first_where(other => @beats(other, home)) else panic("it's beaten")
      lines.push("DISPLACED {id} by={winner.id}")
    }
    some(_) => lines.push("PRICED-OUT {id}")
    none => lines.push(if action is :sell { "SOLD {id}" } else { "WITHDRAWN {id}" })
  }

  for home in was {
    if home.id == id or now.has(home) { continue }
    expect now.any(winner => winner.id == id and @beats(winner, home))
    lines.push("DISPLACED {home.id} by={id}")
  }

  for home in now {
    if home.id != id and not was.has(home) { lines.push("RESURFACED {@describe(home)}") }
  }

  if lines.is_empty() { [] } else { ["NOTICE {event} {lines.size}"] + lines }
}

fn Listing.among(self, homes: [Listing]) -> Listing? {
  homes.first_where(home => home.listed == @listed)
}

// The reply to RESUME, if the mark is remembered.
pub fn Wish.changes(self, world: World, mark: Int) -> List<Text> {
  (then, today) = (world.events[mark], world.events[world.last_event()])
  (was, now) = (@list(then), @list(today))

  var lines = List<Text>()
  for leaver in was.filter(home => home.among(now) is none) {
    match leaver.among(today.homes) {
      none => {
        exit = world.events[mark..].first_where(event => leaver.among(event.homes) is none)
        lines.push("{if exit?.step?.action == :sell { "SOLD" } else { "WITHDRAWN" }} {leaver.id}")
      }
      some(home) if not @admits(home) => lines.push("PRICED-OUT {home.id}")
      some(home) => {
        winner = now.first_where(other => @beats(other, home)) else panic("it's beaten")
        lines.push("DISPLACED {home.id} by={winner.id}")
      }
    }
  }

  for home in now {
    if home.among(was) is some(earlier) {
      if earlier.facts.price != home.facts.price { lines.push("REPRICED {@describe(home)}") }
    } else if home.among(then.homes)?.facts.price == home.facts.price {
      lines.push("RESURFACED {@describe(home)}")
    } else {
      lines.push("ARRIVED {@describe(home)}")
    }
  }

  ["OK {world.last_event()} {lines.size} changes"] + lines
}

// ## Random steps and searches

// Half of the values are the same, or a home would seldom beat another on many preferences.
fn random_level(edit rng: random.Rng) -> Level {
  if rng.chance(0.4) { 2 } else { 1 + rng.below(4) }
}

fn random_spot(edit rng: random.Rng) -> Spot {
  Spot { north: random_level(edit rng), west: random_level(edit rng) }
}

pub fn random_step(edit rng: random.Rng) -> Step {
  facts = Facts {
    price: 1 + rng.below(4),
    area: random_level(edit rng),
    beds: random_level(edit rng),
    baths: random_level(edit rng),
    year: random_level(edit rng),
    spot: random_spot(edit rng),
  }

  actions: List<Action> = [:reprice, :reprice, :sell, :withdraw]
  Step { id: Id.all[rng.below(8)], action: actions[rng.below(4)], facts }
}

fn random_quality(edit rng: random.Rng) -> Quality {
  features: List<Quality> = [:price, :price, :area, :beds, :baths, :year]
  features.get(rng.below(8)) else :distance(random_spot(edit rng))
}

// Most limits let every home in, or a search with many of them would have an empty list.
fn random_limit(edit rng: random.Rng, is_tight: Bool) -> Term {
  quality = random_quality(edit rng)
  is_distance = quality is :distance(_)
  if rng.chance(0.5) {
    :at_least(quality, if not is_tight { 0 } else if is_distance { 11_120 } else { 2 })
  } else {
    :at_most(quality, if not is_tight { 99_000 } else if is_distance { 22_239 } else { 3 })
  }
}

// Any search that the broker accepts, with its terms in any order.
pub fn random_wish(edit rng: random.Rng) -> Wish {
  preference_count = rng.between(1, if rng.chance(0.5) { 3 } else { 8 })
  var qualities = List<Quality>()
  while qualities.size < preference_count { _ = qualities.push_unique(random_quality(edit rng)) }
  var terms: List<Term> = qualities.map(it => if rng.chance(0.5) { :least(it) } else { :most(it) })

  limit_count = rng.between(0, if rng.chance(0.7) { 2 } else { 16 })
  for at in 0..limit_count { terms.push(random_limit(edit rng, is_tight: at < 2)) }

  // The ids repeat, or a long search would rule out every home.
  if rng.chance(0.5) {
    ids = List.filled_by(rng.between(1, 4), _ => Id.all[rng.below(8)])
    id_count = rng.between(1, if rng.chance(0.7) { 4 } else { 100 })
    for at in 0..id_count { terms.push(:ruled_out(ids[at % ids.size])) }
  }

  rng.shuffle(edit terms)
  Wish { terms }
}
