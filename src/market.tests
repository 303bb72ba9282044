import random
import ./samples { home }

fn market_of(changes: [Change], capacity: Capacity = Capacity {}) -> Market {
  var market = Market.new()
  for change in changes { market.apply("ann", change, capacity) }
  market
}

fn Market.prices_after(self, event: EventNumber) -> Text {
  open = @offers_through(event).values().filter(offer => not offer.had_ended_by(event))
  open.map(offer => "{offer.home.id}={offer.home.price}").join(" ")
}

test "a full market takes no more homes until one is sold or withdrawn" {
  capacity = Capacity { homes: 1 }
  var market = market_of([:list(home("a", 1, 1)), :reprice("a", 2)], capacity)
  expect market.apply("ann", :list(home("b", 1, 1)), capacity) fails :full
  market.apply("ann", each(Change.sell("a"), :withdraw("a")), capacity)
  expect market.apply("ann", :list(home("b", 1, 1)), capacity) succeeds
}

// With four ids and two agents, many of the changes are refused.
test "after any changes, a market is full just when it has its limit of homes" (seed: u32) {
  var rng = random.new(seed), market = Market.new()
  capacity = Capacity { homes: rng.between(1, 3), history: rng.between(1, 5) }
  for _ in 0..60 {
    (id, price) = ("m{rng.below(4)}", rng.between(1, 2))
    changes: List<Change> = [
      :list(home(id, price, 1)),
      :reprice(id, price),
      :sell(id),
      :withdraw(id),
    ]
    agent = if rng.chance(0.5) { "ann" } else { "bob" }
    market.apply(agent, changes[rng.below(4)], capacity) catch Rejection(_) {}

    available = market.offers.all().values().count(offer => offer.end is none)
    var trial = copy market
    if available < capacity.homes {
      expect trial.apply("ann", :list(home("new", 1, 1)), capacity) succeeds
    } else {
      expect trial.apply("ann", :list(home("new", 1, 1)), capacity) fails :full
    }
  }
}

test "only its agent can change a listing, and only while it's available" {
  change: Change = each(Change.reprice("a", 5), :reprice("a", 6), :sell("a"), :withdraw("a"))
  var market = market_of([:list(home("a", 5, 1))])
  expect market.apply("bob", change) fails :not_yours
  market.apply("ann", :sell("a"))
  expect market.apply("ann", change) fails :missing
  expect market.last_event == 2
}

test "setting the price that a home already has isn't an event" {
  expect market_of([:list(home("a", 5, 1)), :reprice("a", 5)]).last_event == 1
}

const story: List<Change> = [
  :list(home("a", 5, 1)),
  :list(home("b", 7, 1)),
  :reprice("a", 4),
  :sell("b"),
  :list(home("b", 8, 1)),
  :withdraw("a"),
]

test "the market can be seen as it was after each event" {
  market = market_of(story)
  expect List.filled_by(7, event => market.prices_after(event))
    == ["", "a=5", "a=5 b=7", "b=7 a=4", "a=4", "a=4 b=8", "b=8"]
}

test "old events are forgotten, along with the offers that they ended" {
  market = market_of(story, Capacity { history: 3 })
  expect not market.remembers(2) and market.remembers(3)
  expect market.prices_after(3) == "b=7 a=4"
  expect market.offers.all().keys() == [2, 3, 5]
}

fn is_allowed(make_edit: fn(edit Market) fails Rejection) -> Bool {
  before = market_of(story)
  var after = copy before, tx = saved_state.fake_tx("", Moment.epoch())
  make_edit(edit after)
  saved_state.run_rules(before, after, edit tx)
  tx.broken_rule is none
}

fn Market.tamper(edit self, number: OfferNumber, make_edit: fn(edit Offer)) {
  _ = @offers.update(number, row => row.edit_value(offer => make_edit(edit offer)))
}

test "the store refuses a change that would rewrite the past" {
  expect is_allowed(market => market.apply("ann", :reprice("b", 9), Capacity { history: 1 }))
  expect not is_allowed(market => market.offers.remove(each(2, 5)))
  expect not is_allowed(market => market.tamper(5, offer => { offer.home.price = 9 }))
  expect not is_allowed(market => market.tamper(3, offer => { offer.end = none }))
  expect not is_allowed(market => market.make_offer(4, Offer {
    home: home("c", 1, 1),
    agent: "ann",
  }))
}

test "the store refuses a change to another agent's listing, or one in their name" {
  agent = each("ann", "bob")
  is_sale_allowed = is_allowed(market => {
    market.apply("ann", :sell("b"))
    market.last_agent = agent
  })

  is_listing_allowed = is_allowed(market => {
    market.apply("ann", :list(home("c", 1, 1)))
    market.last_agent = agent
  })

  expect is_sale_allowed == (agent == "ann") and is_listing_allowed == (agent == "ann")
}
