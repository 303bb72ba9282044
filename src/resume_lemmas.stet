// For the prover: why the news since a mark is right.
part of feed

// ## A list without its rivals

// The entries are those that belong, and one of them beats each home that doesn't.
spec fn are_the_list(entries: [Entry], market: Market, event: EventNumber, search: Search) -> Bool {
  opaque

  has_no_repeats(entries)
    and (every entry in entries { competes(entry, market, event, search) })
    and (every offer: OfferNumber {
      has_offer(entries, offer) == belongs(market, event, search, offer)
    })
    and (every entry: Entry {
      if competes(entry, market, event, search) and frontier.is_unbeaten(entry, entries) {
        has_offer(entries, entry.offer)
      }
    })
}

proof fn frontier_is_the_list(
  entries: [Entry],
  all: [Entry],
  market: Market,
  event: EventNumber,
  search: Search,
) {
  require are_contenders(all, market, event, search),
    is_frontier(entries, all),
    has_no_repeats(entries)
  claim are_the_list(entries, market, event, search)

  prove every offer: OfferNumber {
    has_offer(entries, offer) == belongs(market, event, search, offer)
  } by {
    frontier_has_what_belongs(offer, entries, all, market, event, search)
  }

  prove every entry: Entry {
    if competes(entry, market, event, search) { all.has(entry) }
  }
}

proof fn list_decides(
  entry: Entry,
  entries: [Entry],
  market: Market,
  event: EventNumber,
  search: Search,
) {
  require are_the_list(entries, market, event, search), competes(entry, market, event, search)
  claim is_judged_by(entry, entries, market, event, search)
}

// An entry is displaced by any of these that beats it, and belongs if none does.
spec fn is_judged_by(
  entry: Entry,
  entries: [Entry],
  market: Market,
  event: EventNumber,
  search: Search,
) -> Bool {
  (every rival in entries {
    if dominates(rival, entry) {
      market.home_in(rival.offer) is some(home)
        and is_beaten_by(home.id, entry.offer, market, event, search)
    }
  }) and if frontier.is_unbeaten(entry, entries) { belongs(market, event, search, entry.offer) }
}

// ## Comparing two lists

spec fn Lists.are_right_for(self, market: Market) -> Bool {
  market.is_valid()
    and are_the_list(@before, market, @mark, @search)
    and are_the_list(@now, market, market.last_event, @search)
}

spec fn Lists.are_old_offers(self, offers: Set<OfferNumber>, market: Market) -> Bool {
  opaque

  every was: OfferNumber { offers.has(was) == belongs(market, @mark, @search, was) }
}

// Each line is about one of these entries' homes, and no two are about the same.
spec fn names_each_once(news: [News], entries: [Entry], market: Market) -> Bool {
  (every line in news {
    any entry in entries { line.is_about(entry, market) }
  }) and news.all_distinct(line => line.id())
}

// The lines are those for this part of the old list.
spec fn tells_fates(news: [News], entries: [Entry], market: Market, search: Search) -> Bool {
  (every line in news {
    any entry in entries { line.is_fate_of(entry.offer, market, search) }
  })
    and every entry in entries {
      is_still_on_list(entry.offer, market, search)
        or any line in news { line.is_fate_of(entry.offer, market, search) }
    }
}

// The lines are those for this part of the new list.
spec fn tells_news(
  news: [News],
  entries: [Entry],
  market: Market,
  mark: EventNumber,
  search: Search,
) -> Bool {
  (every line in news {
    any entry in entries { line.is_news_of(entry.offer, market, mark, search) }
  })
    and every entry in entries {
      is_unchanged(entry.offer, market, mark, search)
        or any line in news { line.is_news_of(entry.offer, market, mark, search) }
    }
}

proof fn news_of_list_is_all(
  news: [News],
  now: [Entry],
  market: Market,
  mark: EventNumber,
  search: Search,
) {
  require are_the_list(now, market, market.last_event, search),
    tells_news(news, now, market, mark, search)
  require news.all_distinct(line => line.id())
  claim tells_what_came(news, market, mark, search)

  prove every offer: OfferNumber {
    if has_offer(now, offer) and not is_unchanged(offer, market, mark, search) {
      any line in news { line.is_news_of(offer, market, mark, search) }
    }
  }
}

proof fn parts_tell_news_since(
  news: [News],
  left: [News],
  came: [News],
  market: Market,
  mark: EventNumber,
  search: Search,
) {
  require tells_what_left(left, market, mark, search), tells_what_came(came, market, mark, search)
  require identical(news, left + came)
  claim tells_news_since(news, market, mark, search)

  prove identical(news[..left.size], left) and identical(news[left.size..], came)
}

// ## Reading the news

proof fn lines_match_offers(
  left: [News],
  came: [News],
  state: Market,
  mark: EventNumber,
  search: Search,
) {
  require tells_what_left(left, state, mark, search), tells_what_came(came, state, mark, search)
  claim every was: OfferNumber {
    if belongs(state, mark, search, was) and not is_still_on_list(was, state, search) {
      any line in left { state.home_in(was)?.id == line.id() }
    }
  }

  claim every offer: OfferNumber {
    if belongs(state, state.last_event, search, offer)
        and not is_unchanged(offer, state, mark, search) {
      any line in came {
        line.added_home() == state.home_in(offer) and state.home_in(offer)?.id == line.id()
      }
    }
  }

  claim every line in came {
    any offer: OfferNumber {
      belongs(state, state.last_event, search, offer) and line.added_home() == state.home_in(offer)
    }
  }
}

proof fn unchanged_home_was_on_list(
  home: Home,
  offer: OfferNumber,
  state: Market,
  mark: EventNumber,
  search: Search,
) {
  require state.is_valid(),
    state.home_in(offer)?.id == home.id,
    is_unchanged(offer, state, mark, search)
  claim is_on_list(home, state, mark, search) == (state.home_in(offer) == home)

  prove every was: OfferNumber {
    if state.is_same_home(was, offer) and state.home_in(was)?.price == state.home_in(offer)?.price {
      state.home_in(was) == state.home_in(offer)
    }
  } by {
    market.offers_are_linked(state, was, offer)
  }
}

proof fn unchanged_home_has_no_line(
  id: HomeId,
  offer: OfferNumber,
  left: [News],
  came: [News],
  state: Market,
  mark: EventNumber,
  search: Search,
) {
  require tells_what_left(left, state, mark, search), tells_what_came(came, state, mark, search)
  require state.is_valid(), state.home_in(offer)?.id == id, is_unchanged(offer, state, mark, search)
  require belongs(state, state.last_event, search, offer)
  claim every line in left { line.id() != id }
  claim every line in came { line.id() != id }

  offers_on_list_are_available(state, state.last_event, search)
  id_has_one_offer(id, state, state.last_event)
  prove every was: OfferNumber {
    if belongs(state, mark, search, was) and state.home_in(was)?.id == id {
      state.is_same_home(was, offer)
    }
  }

  prove every line in left {
    every was: OfferNumber {
      if state.is_same_home(was, offer) { not line.is_fate_of(was, state, search) }
    }
  } by {
    home_on_list_has_no_fate(line, was, offer, state, search)
  }
}

proof fn home_on_list_has_no_fate(
  line: News,
  was: OfferNumber,
  offer: OfferNumber,
  state: Market,
  search: Search,
) {
  require state.is_valid(), state.is_same_home(was, offer)
  require belongs(state, state.last_event, search, offer)
  claim not line.is_fate_of(was, state, search)

  market.open_offer_is_the_last(state, was, offer)
}
