// For the prover: what a buyer's list and notices have to be, by SPEC.md and README.md.
part of feed

// Just after the event, the offer's home was available, was within the buyer's limits, and wasn't
// beaten by another such home.
pub spec fn belongs(
  market: Market,
  event: EventNumber,
  search: Search,
  offer: OfferNumber,
) -> Bool {
  opaque

  market.home_after(event, offer) is some(home)
    and search.admits(home)
    and every other: OfferNumber {
      not (market.home_after(event, other) is some(rival)
        and search.admits(rival)
        and search.beats(rival, home))
    }
}

// `offers` is the whole list, however long. It has each offer that belongs, once.
pub spec fn is_list(
  offers: [OfferNumber],
  market: Market,
  event: EventNumber,
  search: Search,
) -> Bool {
  opaque

  offers.all_distinct(offer => offer)
    and every offer: OfferNumber { offers.has(offer) == belongs(market, event, search, offer) }
}

// The feed holds the frontier of the market as it was just after the feed's last event.
pub spec fn Feed.is_right_for(self, market: Market) -> Bool {
  are_contenders(@rivals, market, @last_event, @search)
    and is_frontier(@entries, @rivals)
    and has_no_repeats(@entries)
}

// Such a feed has each offer that belongs on the list, and no other.
pub proof fn has_just_what_belongs(feed: Feed, market: Market, offer: OfferNumber) {
  require feed.is_right_for(market)
  claim has_offer(feed.entries, offer) == belongs(market, feed.last_event, feed.search, offer)

  frontier_has_what_belongs(offer, feed.entries, feed.rivals, market, feed.last_event, feed.search)
}

// A buyer reads the market afresh for each event. The store's rules prove that a later one keeps
// the past, and that's all that a feed needs in order to stay right.
pub proof fn stays_right(feed: Feed, market: Market, later: Market) {
  require feed.is_right_for(market), feed.last_event <= market.last_event
  require later.keeps_past_of(market), later.remembers(feed.last_event)
  claim feed.is_right_for(later)
}

// The home is on the list just after the event.
pub spec fn is_on_list(home: Home, market: Market, event: EventNumber, search: Search) -> Bool {
  any offer: OfferNumber {
    belongs(market, event, search, offer) and market.home_after(event, offer) == home
  }
}

// ## Notices

// Once the feed has advanced by this notice, it's right for the next event.
pub spec fn Notice.keeps_right(self, feed: Feed, market: Market) -> Bool {
  entries = @difference.applied_to(feed.entries)
  @event == feed.last_event + 1
    and are_contenders(@rivals, market, @event, feed.search)
    and is_frontier(entries, @rivals)
    and has_no_repeats(entries)
}

// Each line is true, each home that joined or left the list has a line, and no home has two.
pub spec fn tells_news_at(
  news: [News],
  market: Market,
  event: EventNumber,
  search: Search,
) -> Bool {
  opaque

  event > 0
    and (every line in news { line.is_true(market, event, search) })
    and (every offer: OfferNumber {
      if belongs(market, event - 1, search, offer) != belongs(market, event, search, offer) {
        any line in news { market.home_in(offer)?.id == line.id() }
      }
    })
    and news.all_distinct(line => line.id())
}

// So a buyer who only reads notices never misses a home, and never keeps one that's gone or beaten.
pub proof fn reader_has_the_list(
  home: Home,
  news: [News],
  market: Market,
  event: EventNumber,
  search: Search,
) {
  require market.is_valid(), event > 0, tells_news_at(news, market, event, search)

  spec is_added = any line in news { line.added_home() == home }
  spec is_kept = is_on_list(home, market, event - 1, search)
    and every line in news { line.id() != home.id }
  claim is_on_list(home, market, event, search) == (is_added or is_kept)

  prove every line in news {
    if line.id() == home.id {
      is_on_list(home, market, event, search) == (line.added_home() == home)
    }
  } by {
    true_line_decides(line, home, market, event, search)
  }
}

// Nor are they told of a home that they've ruled out.
pub proof fn notice_names_nothing_ruled_out(
  news: [News],
  market: Market,
  event: EventNumber,
  search: Search,
) {
  require market.is_valid(), tells_news_at(news, market, event, search)
  claim every line in news { not line.names_any(search.ruled_out) }
}

spec fn News.names_any(self, ids: [HomeId]) -> Bool {
  ids.has(@id()) or (self is :displaced(_, winner) and ids.has(winner))
}

spec fn News.added_home(self) -> Home? {
  if self is :arrived(home) | :repriced(home) | :resurfaced(home) { home } else { none }
}

spec fn News.id(self) -> HomeId {
  match self {
    :arrived(home) | :repriced(home) | :resurfaced(home) => home.id
    :displaced(id, _) | :sold(id) | :withdrawn(id) | :priced_out(id) => id
  }
}

// What each kind of line means, as README.md has it. Each is a change to the list.
spec fn News.is_true(self, market: Market, event: EventNumber, search: Search) -> Bool {
  opaque

  made = market.home_after(event, event)
  match self {
    :arrived(home) => made == home
      and belongs(market, event, search, event)
      and not was_on_list(home.id, market, event, search)
    :repriced(home) => made == home
      and belongs(market, event, search, event)
      and was_ended(home.id, :repriced, market, event, search)
    :resurfaced(home) => not was_on_list(home.id, market, event, search)
      and any offer: OfferNumber {
        offer < event
          and market.home_after(event, offer) == home
          and belongs(market, event, search, offer)
      }
    :displaced(id, winner) => was_on_list(id, market, event, search) and any offer: OfferNumber {
      market.home_in(offer)?.id == id and is_beaten_by(winner, offer, market, event, search)
    }
    :sold(id) => was_ended(id, :sold, market, event, search)
    :withdrawn(id) => was_ended(id, :withdrawn, market, event, search)
    :priced_out(id) => was_ended(id, :repriced, market, event, search)
      and made is some(home)
      and home.id == id
      and not search.admits(home)
  }
}

// The home was on the list just before the event.
spec fn was_on_list(id: HomeId, market: Market, event: EventNumber, search: Search) -> Bool {
  event > 0 and any offer: OfferNumber {
    belongs(market, event - 1, search, offer) and market.home_in(offer)?.id == id
  }
}

// It was, and the event ended its offer for this reason.
spec fn was_ended(
  id: HomeId,
  reason: EndReason,
  market: Market,
  event: EventNumber,
  search: Search,
) -> Bool {
  event > 0 and any offer: OfferNumber {
    belongs(market, event - 1, search, offer)
      and market.home_in(offer)?.id == id
      and market.reason_ended_by(event, offer) == reason
  }
}

// Just after the event, the offer is available and within the limits, and the winner is on the list
// and beats it.
spec fn is_beaten_by(
  winner: HomeId,
  offer: OfferNumber,
  market: Market,
  event: EventNumber,
  search: Search,
) -> Bool {
  market.home_after(event, offer) is some(home) and search.admits(home) and any other: OfferNumber {
    belongs(market, event, search, other)
      and market.home_after(event, other) is some(rival)
      and rival.id == winner
      and search.beats(rival, home)
  }
}
