// A slow, plain model of the spec, and a buyer's client that checks each line against it. It calls
// none of the broker's code. There are few values, so that ties and collisions are common.
import random

pub type Id = a | b | c | d | e | f
pub type Level = Int where 1 <= it <= 4

// Homes are along one meridian, about 11 km apart for each step of `north`.
pub data Facts { price: Level, area: Level, north: Level }

// If the home isn't available, each step lists it with these facts.
pub type Action = reprice | sell | withdraw
pub data Step { id: Id, action: Action, facts: Facts }

pub fn random_step(edit rng: random.Rng) -> Step {
  facts = Facts { price: 1 + rng.below(4), area: 1 + rng.below(4), north: 1 + rng.below(4) }
  actions: List<Action> = [:reprice, :reprice, :sell, :withdraw]
  Step { id: Id.all[rng.below(6)], action: actions[rng.below(4)], facts }
}

pub table Wish  | terms: Str {
  cheap_and_big | "min:price max:area"
  everything    | "min:price max:area min:distance(47.2,0)"
  limited       | "price>=2 price<=3 distance(47.2,0)<=12000 max:area min:price"
  ignores_price | "price<=3 max:area min:distance(47.2,0)"
  dearest       | "max:price"
}

fn Wish.admits(self, home: Facts) -> Bool {
  match self {
    :cheap_and_big | :everything | :dearest => true
    :limited => 2 <= home.price <= 3 and home.north <= 3
    :ignores_price => home.price <= 3
  }
}

// Here more is better.
fn Wish.scores(self, home: Facts) -> List<Int> {
  nearness = -(home.north - 2).abs()
  match self {
    :cheap_and_big | :limited => [-home.price, home.area]
    :everything => [-home.price, home.area, nearness]
    :ignores_price => [home.area, nearness]
    :dearest => [home.price]
  }
}

fn Wish.beats(self, winner: Facts, loser: Facts) -> Bool {
  (ours, theirs) = (@scores(winner), @scores(loser))
  @admits(winner)
    and (every i, score in ours { score >= theirs[i] })
    and (any i, score in ours { score > theirs[i] })
}

// The available homes.
type Homes = Map<Text, Facts>

// Each unbeaten home's price.
fn Wish.list(self, homes: Homes) -> Map<Text, Int> {
  var prices = Map<Text, Int>()
  for id, home in homes {
    if @admits(home) and not homes.any((_, other) => @beats(other, home)) {
      prices[id] = home.price
    }
  }

  prices
}

// The homes after each event, and the request that caused it.
data Event { homes: Homes, request: Text }
pub type World { events: List<Event> = [Event { homes: Map(), request: "" }] }

pub fn World.new() -> World { World {} }
pub fn World.last_event(self) -> Int { @events.size - 1 }

// Returns the agent's request.
pub fn World.take_step(edit self, step: Step) -> Text {
  var homes = copy @events[@last_event()].homes
  (id, facts) = (step.id.name, step.facts)
  request = match (homes.get(id), step.action) {
    (none, _) => {
      homes[id] = facts
      "LIST {id} price={facts.price} area={facts.area} beds=1 baths=1 year=1"
        + " at=47.{facts.north},0 address=x"
    }
    (some(home), :reprice) => {
      homes[id] = Facts { ..home, price: facts.price }
      "PRICE {id} {facts.price}"
    }
    (some(_), :sell | :withdraw) => {
      homes.swap_remove(id)
      if step.action is :sell { "SOLD {id}" } else { "WITHDRAW {id}" }
    }
  }

  if homes != @events[@last_event()].homes { @events.push(Event { homes, request }) }
  request
}

// What a buyer knows from the lines that they've been sent.
pub type Client { pub readonly wish: Wish, event: Int = 0, prices: Map<Text, Int> = Map() }

pub fn Client.new(wish: Wish) -> Client { Client { wish } }

// Reads whole lists and notices, which have to bring the client up to the given event.
pub fn Client.read(edit self, lines: [Text], world: World, up_to: Int) {
  var at = 0
  while at < lines.size {
    [word, number, count] = lines[at].words().list() else panic("a bad header")
    (event, size) = (whole(number), whole(count))
    if word == "NOTICE" {
      expect event > @event and size > 0
      @pass_quiet_events(world, event - 1)
    } else {
      expect word == "OK" or word == "RESET"
      @prices = Map()
    }

    @event = event
    for line in lines[at + 1..at + 1 + size] { @read_line(line, world.events[event]) }
    expect @prices == @wish.list(world.events[event].homes)
    at += 1 + size
  }

  @pass_quiet_events(world, up_to)
}

fn Client.pass_quiet_events(edit self, world: World, through: Int) {
  while @event < through {
    @event += 1
    expect @prices == @wish.list(world.events[@event].homes)
  }
}

fn Client.read_line(edit self, line: Str, event: Event) {
  words = line.words().list()
  (word, id) = (words[0], words[1])
  is_subject = event.request.words().get(1) == id
  expect @prices.has(id) == (word is not "HOME" | "ARRIVED" | "RESURFACED")
  match word {
    "HOME" | "ARRIVED" | "REPRICED" | "RESURFACED" => {
      expect word == "HOME" or is_subject == (word != "RESURFACED")
      @prices[id] = whole(words[2].trim_prefix("price="))
      return
    }
    "DISPLACED" => {
      winner = words[2].trim_prefix("by=")
      expect @wish.list(event.homes).has(winner) and @wish.admits(event.homes[id])
      expect @wish.beats(event.homes[winner], event.homes[id])
    }
    "SOLD" => expect event.request == "SOLD {id}"
    "WITHDRAWN" => expect event.request == "WITHDRAW {id}"
    else => expect word == "PRICED-OUT" and not @wish.admits(event.homes[id])
  }

  @prices.swap_remove(id)
}

fn whole(digits: Str) -> Int { digits.to_int() else panic("not a number") }
