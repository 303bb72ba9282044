// For the prover: what the news since a mark has to be, as README.md describes RESUME.
part of feed

// Each line is true, each difference between the lists has its line, and no home has two.
pub spec fn tells_news_since(
  news: [News],
  market: Market,
  mark: EventNumber,
  search: Search,
) -> Bool {
  opaque

  any at in 0..=news.size {
    tells_what_left(news[..at], market, mark, search)
      and tells_what_came(news[at..], market, mark, search)
  }
}

// ## The homes that left

spec fn tells_what_left(news: [News], market: Market, mark: EventNumber, search: Search) -> Bool {
  opaque

  (every line in news {
    any was: OfferNumber {
      belongs(market, mark, search, was) and line.is_fate_of(was, market, search)
    }
  })
    and (every was: OfferNumber {
      if belongs(market, mark, search, was) and not is_still_on_list(was, market, search) {
        any line in news { line.is_fate_of(was, market, search) }
      }
    })
    and news.all_distinct(line => line.id())
}

spec fn is_still_on_list(was: OfferNumber, market: Market, search: Search) -> Bool {
  any offer: OfferNumber {
    market.is_same_home(was, offer) and belongs(market, market.last_event, search, offer)
  }
}

// The line says why this offer's home isn't on the list now.
spec fn News.is_fate_of(self, was: OfferNumber, market: Market, search: Search) -> Bool {
  opaque

  market.home_in(was)?.id == @id() and any offer: OfferNumber {
    market.is_same_home(was, offer) and match self {
      :sold(_) => market.end_reason(offer) == :sold
      :withdrawn(_) => market.end_reason(offer) == :withdrawn
      :priced_out(_) =>
        market.home_after(market.last_event, offer) is some(home) and not search.admits(home)
      :displaced(_, winner) => is_beaten_by(winner, offer, market, market.last_event, search)
      :arrived(_) | :repriced(_) | :resurfaced(_) => false
    }
  }
}

// ## The homes that joined, or changed price

spec fn tells_what_came(news: [News], market: Market, mark: EventNumber, search: Search) -> Bool {
  opaque

  (every line in news {
    any offer: OfferNumber {
      belongs(market, market.last_event, search, offer)
        and line.is_news_of(offer, market, mark, search)
    }
  })
    and (every offer: OfferNumber {
      if belongs(market, market.last_event, search, offer)
          and not is_unchanged(offer, market, mark, search) {
        any line in news { line.is_news_of(offer, market, mark, search) }
      }
    })
    and news.all_distinct(line => line.id())
}

// The line has this offer's home, and says how it compares with the old list.
spec fn News.is_news_of(
  self,
  offer: OfferNumber,
  market: Market,
  mark: EventNumber,
  search: Search,
) -> Bool {
  opaque

  was_on = was_on_old_list(offer, market, mark, search)
  had_price = had_same_price(offer, market, mark)
  match self {
    :repriced(home) => market.home_in(offer) == home and was_on and not had_price
    :resurfaced(home) => market.home_in(offer) == home and not was_on and had_price
    :arrived(home) => market.home_in(offer) == home and not was_on and not had_price
    :displaced(_, _) | :sold(_) | :withdrawn(_) | :priced_out(_) => false
  }
}

spec fn is_unchanged(
  offer: OfferNumber,
  market: Market,
  mark: EventNumber,
  search: Search,
) -> Bool {
  was_on_old_list(offer, market, mark, search) and had_same_price(offer, market, mark)
}

spec fn was_on_old_list(
  offer: OfferNumber,
  market: Market,
  mark: EventNumber,
  search: Search,
) -> Bool {
  opaque

  any was: OfferNumber {
    market.is_same_home(was, offer) and belongs(market, mark, search, was)
  }
}

// The offer's home was available at the mark, at this offer's price.
spec fn had_same_price(offer: OfferNumber, market: Market, mark: EventNumber) -> Bool {
  opaque

  any was: OfferNumber {
    market.is_same_home(was, offer)
      and market.home_after(mark, was) is some(home)
      and market.home_in(offer)?.price == home.price
  }
}

// ## Reading the news

// So a buyer who drops the homes that left from their old list, and then puts in those that came,
// never misses a home, and never keeps one that's gone or beaten.
pub proof fn reader_catches_up(
  home: Home,
  left: [News],
  came: [News],
  state: Market,
  mark: EventNumber,
  search: Search,
) {
  require state.is_valid(), state.remembers(mark)
  require tells_what_left(left, state, mark, search), tells_what_came(came, state, mark, search)

  spec now = state.last_event
  spec is_added = any line in came { line.added_home() == home }
  spec is_kept = is_on_list(home, state, mark, search)
    and (every line in left { line.id() != home.id })
    and (every line in came { line.id() != home.id })
  claim is_on_list(home, state, now, search) == (is_added or is_kept)

  lines_match_offers(left, came, state, mark, search)

  prove every offer: OfferNumber {
    if belongs(state, now, search, offer)
        and state.home_in(offer)?.id == home.id
        and is_unchanged(offer, state, mark, search) {
      is_kept == (state.home_in(offer) == home)
    }
  } by {
    unchanged_home_was_on_list(home, offer, state, mark, search)
    unchanged_home_has_no_line(home.id, offer, left, came, state, mark, search)
  }
}

// Nor are they told of a home that they've ruled out.
pub proof fn resume_names_nothing_ruled_out(
  news: [News],
  market: Market,
  mark: EventNumber,
  search: Search,
) {
  require market.is_valid(), tells_news_since(news, market, mark, search)
  claim every line in news { not line.names_any(search.ruled_out) }
}
