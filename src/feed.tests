import random
import ./market { Change, Capacity }
import ./model { Step, World }
import ./reply
import ./request
import ./samples { home }

fn search_in(line: Str) -> Search {
  :subscribe(search) = request.parse(line) else panic("that's a subscription")
  search
}

// Returns the news of the last change, for a buyer who subscribed just before it.
fn news_of(terms: Str, changes: [Change]) -> List<News> {
  var market = Market.new()
  for change in changes[..changes.size - 1] { market.apply("ann", change) }
  feed = Feed(market, search_in("SUBSCRIBE {terms}"), 99)
  market.apply("ann", changes[changes.size - 1])
  feed.next_notice(market).news
}

// On the list are a and b. The one that a hides is c, and d is over the limit.
fn news_after(change: Change) -> List<News> {
  homes = [home("a", 500, 100), home("b", 700, 200), home("c", 550, 90), home("d", 900, 300)]
  news_of("price<=800 min:price max:area", homes.map(it => Change.list(it)) + [change])
}

test news_after {
  :list(home("e", 500, 200)) => [:arrived(home("e", 500, 200)), :displaced("a", "e"), :displaced("b", "e")]
  :list(home("e", 500, 100)) => [:arrived(home("e", 500, 100))]
  :list(home("e", 501, 100)) => []
  :list(home("e", 801, 999)) => []
  :sell("a")                 => [:sold("a"), :resurfaced(home("c", 550, 90))]
  :sell("c")                 => []
  :withdraw("b")             => [:withdrawn("b")]
  :reprice("a", 450)         => [:repriced(home("a", 450, 100))]
  :reprice("a", 600)         => [:repriced(home("a", 600, 100)), :resurfaced(home("c", 550, 90))]
  :reprice("a", 700)         => [:displaced("a", "b"), :resurfaced(home("c", 550, 90))]
  :reprice("b", 500)         => [:repriced(home("b", 500, 200)), :displaced("a", "b")]
  :reprice("b", 801)         => [:priced_out("b")]
  :reprice("c", 499)         => [:arrived(home("c", 499, 90))]
  :reprice("d", 700)         => [:arrived(home("d", 700, 300)), :displaced("b", "d")]
}

test "a price change is news even if price isn't a preference" {
  expect news_of("max:area", [:list(home("a", 5, 1)), :reprice("a", 6)])
    == [:repriced(home("a", 6, 1))]
}

test "the homes that are displaced or resurface together come in the list's order" {
  (dear, cheap, twin) = (home("a", 700, 300), home("b", 500, 100), home("c", 500, 100))
  best = home("best", 400, 400)
  listings = [dear, cheap, twin, best].map(it => Change.list(it))
  expect news_of("min:price max:area", listings)
    == [:arrived(best), :displaced("b", "best"), :displaced("c", "best"), :displaced("a", "best")]
  expect news_of("max:area min:price", listings + [:sell("best")])
    == [:sold("best"), :resurfaced(dear), :resurfaced(cheap), :resurfaced(twin)]
}

test "of several homes that beat a repriced one, the first on the list is named" {
  homes = [home("a", 600, 200), home("b", 700, 300), home("c", 500, 100)]
  changes = homes.map(it => Change.list(it)) + [:reprice("c", 800)]
  expect news_of("min:price max:area", changes) == [:displaced("c", "a")]
  expect news_of("max:area min:price", changes) == [:displaced("c", "b")]
}

// Takes a step in both the model and the market.
fn take_step(edit world: World, edit market: Market, step: Step, history: Size) {
  :change(change) = request.parse(world.take_step(step)) else panic("that's a change")
  market.apply("ann", change, Capacity { history })
  expect market.last_event == world.last_event()
}

fn lines(text: Str) -> List<Text> { text.lines().map(line => copy line) }

// Takes 60 steps. The buyer stays up to `lag` events behind, which is as far as the market
// remembers.
fn follow_random_market(edit rng: random.Rng) {
  var world = World.new(), market = Market.new()
  wish = model.random_wish(edit rng)
  lag = 1 + rng.below(8)
  for _ in 0..rng.below(8) {
    take_step(edit world, edit market, model.random_step(edit rng), lag)
  }

  var feed = Feed(market, search_in(wish.request()), 99)
  for _ in 0..60 {
    expect lines(reply.whole_list(:asked, feed, market)) == wish.whole_list(world, feed.last_event)
    take_step(edit world, edit market, model.random_step(edit rng), lag)
    if market.last_event - feed.last_event < lag { continue }
    notice = feed.next_notice(market)
    feed.advance(notice)
    expect lines(reply.notice(notice, feed.search)) == wish.notice(world, feed.last_event)
  }

  while feed.last_event < market.last_event { feed.advance(feed.next_notice(market)) }
  expect feed.homes(market) == Feed(market, feed.search, 99).homes(market)
}

// Generated lists are short, so the searches and the steps come from a seed.
test "lists and notices are the model's, however far behind the buyer is" (seed: u32) {
  var rng = random.new(seed)
  for _ in 0..5 { follow_random_market(edit rng) }
}

test "an event is skipped just if the model has no notice for it" (seed: u32) {
  var rng = random.new(seed), world = World.new(), market = Market.new()
  wish = model.random_wish(edit rng)
  var feed = Feed(market, search_in(wish.request()), 99)
  var lookout = feed.lookout()
  for _ in 0..60 {
    take_step(edit world, edit market, model.random_step(edit rng), 1)
    event = market.last_event
    if event == lookout.last_event { continue }

    owed = wish.notice(world, event)
    is_skipped = lookout.skip_if_quiet(market.record_of(event))
    expect is_skipped == owed.is_empty()
    if is_skipped { continue }

    feed.skip_to(lookout)
    notice = feed.next_notice(market)
    expect lines(reply.notice(notice, feed.search)) == owed
    feed.advance(notice)
    lookout = feed.lookout()
  }
}

test "a long list's lookout skips no sale from it, though it only has some of the homes" {
  var market = Market.new()
  for i in 1..=300 { market.apply("ann", :list(home("m{i}", 100 + i, 100 + i))) }
  lookout = Feed(market, search_in("SUBSCRIBE min:price max:area"), 300).lookout()
  for i in 1..=300 {
    expect not skips(lookout, copy market, :sell("m{i}"))
    expect skips(lookout, copy market, :list(home("beaten", 101 + i, 99 + i)))
  }
}

fn skips(take lookout: Lookout, take market: Market, change: Change) -> Bool {
  market.apply("ann", change)
  lookout.skip_if_quiet(market.record_of(market.last_event))
}

// ## The news since a mark

// At the mark, a and b are on the list. The one that a hides is c, and d is over the limit.
fn news_since_mark(changes: [Change]) -> List<News> {
  homes = [home("a", 500, 100), home("b", 700, 200), home("c", 550, 90), home("d", 900, 300)]
  var market = Market.new()
  for change in homes.map(it => Change.list(it)) + changes { market.apply("ann", change) }
  feed = Feed(market, search_in("SUBSCRIBE price<=800 min:price max:area"), 99)
  feed.news_since(market, mark: 4)
}

test "whatever was undone since the mark has no line" {
  expect news_since_mark([]) == []
  expect news_since_mark([:reprice("a", 900), :reprice("a", 1), :reprice("a", 500)]) == []
  expect news_since_mark([:list(home("e", 1, 999)), :sell("e")]) == []
}

test "a home resurfaces if it's back at the price that it had at the mark" {
  expect news_since_mark([:reprice("c", 560), :sell("a")])
    == [:sold("a"), :arrived(home("c", 560, 90))]
  expect news_since_mark([:reprice("c", 560), :sell("a"), :reprice("c", 550)])
    == [:sold("a"), :resurfaced(home("c", 550, 90))]
}

test "an id that was listed again is another home" {
  (a, c) = (home("a", 500, 100), home("c", 550, 90))
  expect news_since_mark([:sell("a"), :list(a)]) == [:sold("a"), :arrived(a)]
  expect news_since_mark([:withdraw("a"), :list(a), :sell("a"), :withdraw("c"), :list(c)])
    == [:withdrawn("a"), :arrived(c)]
}

test "a home is displaced by the first that beats it at today's price" {
  (e, f) = (home("e", 750, 250), home("f", 760, 260))
  expect news_since_mark([:list(f), :list(e), :reprice("b", 790)])
    == [:displaced("b", "e"), :arrived(e), :arrived(f)]
}

test "the news since each remembered event is the model's" (seed: u32) {
  var rng = random.new(seed), world = World.new(), market = Market.new()
  history = rng.between(1, 40)
  for _ in 0..5 {
    for _ in 0..12 {
      take_step(edit world, edit market, model.random_step(edit rng), history)
    }

    wish = model.random_wish(edit rng)
    feed = Feed(market, search_in(wish.request()), 99)
    for mark in max(feed.last_event - history, 0)..=feed.last_event {
      news = feed.news_since(market, mark)
      expect lines(reply.resumed(feed.last_event, news, feed.search)) == wish.changes(world, mark)
    }
  }
}
