import ./feed { Feed }
import ./market { Capacity }
import ./request
import ./samples { home }

with Lobby = Waiters.new()

fn lookout_for(market: Market, terms: Str) -> Lookout {
  :subscribe(search) = request.parse("SUBSCRIBE {terms}") else panic("that's a subscription")
  Feed(market, search, 99).lookout()
}

fn list_at(edit market: Market, prices: [Int], capacity: Capacity = Capacity {}) {
  for price in prices {
    market.apply("ann", :list(home("m{price}", price, 100)), capacity)
  }
}

test "a waiter is due from the first event that changes its list, and goes no further" {
  var market = Market.new()
  early = enter(lookout_for(market, "price<=500 min:price"))
  quiet = enter(lookout_for(market, "price<=100 min:price"))
  list_at(edit market, [900, 500, 800])
  expect Lobby.move_on(market) == 3
  expect early.is_due() and not quiet.is_due()
  expect (early.leave().last_event, quiet.leave().last_event) == (1, 3)
}

test "a waiter who enters behind the lobby is due, and one who is ahead sees no event twice" {
  var market = Market.new()
  stale = lookout_for(market, "price<=100 min:price")
  first = enter(stale)
  list_at(edit market, [900])
  _ = Lobby.move_on(market)
  behind = enter(stale)
  expect behind.is_due()

  list_at(edit market, [500])
  ahead = enter(lookout_for(market, "min:price"))
  list_at(edit market, [800])
  _ = Lobby.move_on(market)
  expect not first.is_due() and not ahead.is_due()
  expect (behind.leave().last_event, ahead.leave().last_event) == (0, 3)
}

test "no event is skipped once the market has forgotten it" {
  var market = Market.new()
  list_at(edit market, [500])
  seat = enter(lookout_for(market, "price<=500 min:price"))
  market.apply("ann", :sell("m500"))
  list_at(edit market, [900], Capacity { history: 1 })
  _ = Lobby.move_on(market)
  expect seat.is_due() and seat.leave().last_event == 1
}

test "a seat that's dropped leaves nothing behind" {
  _ = enter(lookout_for(Market.new(), "min:price"))
  expect Lobby.is_empty()
}
