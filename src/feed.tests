import random
import ./market { Change, Limits }
import ./model { Client, Step, Wish, World }
import ./reply
import ./request
import ./samples { home }

fn search_for(terms: Str) -> Search {
  :subscribe(search) = request.parse("SUBSCRIBE {terms}") else panic("that's a subscription")
  search
}

// Returns the news of the last change, for a buyer who subscribed just before it.
fn news_of(terms: Str, changes: [Change]) -> List<News> {
  var market = Market.new()
  for change in changes[..changes.size - 1] { market.apply("ann", change) }
  feed = Feed(market, search_for(terms), 99)
  market.apply("ann", changes[changes.size - 1])
  feed.next_notice(market).news
}

// On the list are a and b. The one that a hides is c, and d is over the limit.
fn news_after(change: Change) -> List<News> {
  homes = [home("a", 500, 100), home("b", 700, 200), home("c", 550, 90), home("d", 900, 300)]
  news_of("price<=800 min:price max:area", homes.map(it => Change.list(it)) + [change])
}

test news_after {
  :list(home("e", 500, 200)) => [:arrived(home("e", 500, 200)), :displaced("a", "e"), :displaced("b", "e")]
  :list(home("e", 500, 100)) => [:arrived(home("e", 500, 100))]
  :list(home("e", 501, 100)) => []
  :list(home("e", 801, 999)) => []
  :sell("a")                 => [:sold("a"), :resurfaced(home("c", 550, 90))]
  :sell("c")                 => []
  :withdraw("b")             => [:withdrawn("b")]
  :reprice("a", 450)         => [:repriced(home("a", 450, 100))]
  :reprice("a", 600)         => [:repriced(home("a", 600, 100)), :resurfaced(home("c", 550, 90))]
  :reprice("a", 700)         => [:displaced("a", "b"), :resurfaced(home("c", 550, 90))]
  :reprice("b", 500)         => [:repriced(home("b", 500, 200)), :displaced("a", "b")]
  :reprice("b", 801)         => [:priced_out("b")]
  :reprice("c", 499)         => [:arrived(home("c", 499, 90))]
  :reprice("d", 700)         => [:arrived(home("d", 700, 300)), :displaced("b", "d")]
}

test "a price change is news even if price isn't a preference" {
  expect news_of("max:area", [:list(home("a", 5, 1)), :reprice("a", 6)])
    == [:repriced(home("a", 6, 1))]
}

// Takes a step in both the model and the market.
fn take_step(edit world: World, edit market: Market, step: Step, history: Size) {
  :change(change) = request.parse(world.take_step(step)) else panic("that's a change")
  market.apply("ann", change, Limits { history })
  expect market.last_event == world.last_event()
}

fn lines(text: Str) -> List<Text> { text.lines().map(line => copy line) }

// Generated lists are short, so this takes 60 steps from a seed. The buyer stays up to `lag` events
// behind, which is as far as the market remembers.
test "the notices agree with the model, however far behind the buyer is" (seed: u32, wish: Wish) {
  var rng = random.new(seed), world = World.new(), market = Market.new(), client = Client(wish)
  lag = 1 + rng.below(8)
  for _ in 0..rng.below(8) {
    take_step(edit world, edit market, model.random_step(edit rng), lag)
  }

  var feed = Feed(market, search_for(wish.terms), 99)
  client.read(lines(reply.whole_list("OK", feed, market)), world, feed.last_event)
  for _ in 0..60 {
    take_step(edit world, edit market, model.random_step(edit rng), lag)
    if market.last_event - feed.last_event < lag { continue }
    notice = feed.next_notice(market)
    feed.advance(notice)
    client.read(lines(reply.notice(notice, feed.search)), world, feed.last_event)
  }

  while feed.last_event < market.last_event { feed.advance(feed.next_notice(market)) }
  expect feed.homes(market) == Feed(market, feed.search, 99).homes(market)
}
