// For the prover: how the homes of the market correspond to the entries of frontier.stet.
part of feed

spec fn has_offer(entries: [Entry], offer: Int) -> Bool {
  any entry in entries { entry.offer == offer }
}

spec fn is_admitted(
  offer: OfferNumber,
  market: Market,
  event: EventNumber,
  search: Search,
) -> Bool {
  market.home_after(event, offer) is some(home) and search.admits(home)
}

spec fn competes(entry: Entry, market: Market, event: EventNumber, search: Search) -> Bool {
  market.home_after(event, entry.offer) is some(home)
    and search.admits(home)
    and search.rates(home, entry)
}

// There's one entry for each home that was available and within the limits.
spec fn are_contenders(
  entries: [Entry],
  market: Market,
  event: EventNumber,
  search: Search,
) -> Bool {
  has_no_repeats(entries)
    and (every entry in entries { competes(entry, market, event, search) })
    and (every offer: OfferNumber {
      if is_admitted(offer, market, event, search) { has_offer(entries, offer) }
    })
}

proof fn unbeaten_entry_belongs(
  entry: Entry,
  all: [Entry],
  market: Market,
  event: EventNumber,
  wanted: Search,
) {
  require are_contenders(all, market, event, wanted), all.has(entry)
  claim belongs(market, event, wanted, entry.offer) == frontier.is_unbeaten(entry, all)

  if market.home_after(event, entry.offer) is some(home) {
    prove every other in all {
      market.home_after(event, other.offer) is some(rival)
        and dominates(other, entry) == wanted.beats(rival, home)
    } by {
      if market.home_after(event, other.offer) is some(rival) {
        search.entries_compare_as_homes_do(wanted, rival, other, home, entry)
      }
    }
  }
}

proof fn frontier_has_what_belongs(
  offer: OfferNumber,
  entries: [Entry],
  all: [Entry],
  market: Market,
  event: EventNumber,
  search: Search,
) {
  require are_contenders(all, market, event, search), is_frontier(entries, all)
  claim has_offer(entries, offer) == belongs(market, event, search, offer)

  if entries.first_where(entry => entry.offer == offer) is some(entry) {
    unbeaten_entry_belongs(entry, all, market, event, search)
  } else if all.first_where(entry => entry.offer == offer) is some(entry) {
    unbeaten_entry_belongs(entry, all, market, event, search)
    frontier.has_just_the_unbeaten(entries, all, entry)
  }
}

proof fn sizes_agree(
  offers: [OfferNumber],
  all: [Entry],
  market: Market,
  event: EventNumber,
  search: Search,
) {
  require are_contenders(all, market, event, search), is_list(offers, market, event, search)
  claim offers.size == frontier.unbeaten_count(all)

  prove every entry in all { offers.has(entry.offer) == frontier.is_unbeaten(entry, all) } by {
    unbeaten_entry_belongs(entry, all, market, event, search)
  }

  prove every offer in offers { has_offer(all, offer) }

  prove all.all_distinct(entry => entry.offer)

  unbeaten = all.filter(entry => frontier.is_unbeaten(entry, all))
  same_offers_same_size(unbeaten, offers)
}

proof fn same_offers_same_size(entries: [Entry], offers: [OfferNumber]) {
  require entries.all_distinct(entry => entry.offer), offers.all_distinct(offer => offer)
  require every entry in entries { offers.has(entry.offer) }
  require every offer in offers { has_offer(entries, offer) }
  claim entries.size == offers.size

  pigeonhole(entries, entry => entry.offer, offers)
  pigeonhole(offers, offer => offer, entries.map(entry => entry.offer))
}

spec fn have_different_ids(entries: [Entry], market: Market) -> Bool {
  entries.all_distinct(entry => market.home_in(entry.offer)?.id)
}

spec fn are_homes_of(homes: [Home], entries: [Entry], market: Market) -> Bool {
  (every home in homes {
    any entry in entries { market.home_in(entry.offer) == home }
  })
    and (every entry in entries {
      market.home_in(entry.offer) is some(home) and homes.has(home)
    })
    and (if have_different_ids(entries, market) { homes.all_distinct(home => home.id) })
}

proof fn contenders_have_different_ids(
  entries: [Entry],
  state: Market,
  event: EventNumber,
  search: Search,
) {
  require state.is_valid(),
    has_no_repeats(entries),
    every entry in entries { competes(entry, state, event, search) }
  claim have_different_ids(entries, state)
}

// ## From one event to the next

spec fn is_gone(gone: Entry?, market: Market, event: EventNumber, search: Search) -> Bool {
  event > 0
    and (if gone is some(entry) {
      competes(entry, market, event - 1, search)
        and market.reason_ended_by(event, entry.offer) is not none
    })
    and every offer: OfferNumber {
      if market.reason_ended_by(event, offer) is not none
          and is_admitted(offer, market, event - 1, search) {
        gone?.offer == offer
      }
    }
}

spec fn is_come(come: Entry?, market: Market, event: EventNumber, search: Search) -> Bool {
  if come is some(entry) {
    entry.offer == event and competes(entry, market, event, search)
  } else {
    not is_admitted(event, market, event, search)
  }
}

spec fn rivals_after(rivals: [Entry], gone: Entry?, come: Entry?) -> [Entry] {
  rivals.filter(entry => gone != entry) + if come is some(entry) { [entry] } else { [] }
}

proof fn contenders_follow_event(
  before: [Entry],
  gone: Entry?,
  come: Entry?,
  state: Market,
  event: EventNumber,
  search: Search,
) {
  require state.is_valid(), is_gone(gone, state, event, search), is_come(come, state, event, search)
  require are_contenders(before, state, event - 1, search)

  spec after = rivals_after(before, gone, come)
  claim frontier.is_next(before, gone, come, after)
  claim are_contenders(after, state, event, search)

  market.what_an_event_changes(state, event)
  prove every entry in before {
    entry.offer < event
      and (gone == entry) == (state.reason_ended_by(event, entry.offer) is not none)
  }

  prove has_no_repeats(after)
  prove every entry in after { competes(entry, state, event, search) }
}

proof fn quiet_event_is_no_news(
  before: Lookout,
  after: Lookout,
  gone: Entry?,
  come: Entry?,
  feed: Feed,
  market: Market,
) {
  spec number = after.last_event

  require market.is_valid(), before.vouches_for(feed, market), number == before.last_event + 1
  require is_gone(gone, market, number, before.search), is_come(come, market, number, before.search)
  require not before.may_be_unbeaten(gone), not before.may_be_unbeaten(come)
  require identical(after, Lookout { ..before, last_event: number, rivals: after.rivals })
  require after.rivals == rivals_after(before.rivals, gone, come)

  claim after.vouches_for(feed, market) and tells_news_at([], market, number, feed.search)

  prove are_contenders(before.rivals, market, number - 1, feed.search)
  prove is_gone(gone, market, number, feed.search)
  contenders_follow_event(before.rivals, gone, come, market, number, feed.search)
  prove are_contenders(after.rivals, market, number, feed.search)
  prove is_frontier(feed.entries, after.rivals) by {
    frontier.beaten_entries_change_nothing(feed.entries, before.rivals, gone, come, after.rivals)
  }

  prove every offer: OfferNumber {
    belongs(market, number - 1, feed.search, offer) == belongs(market, number, feed.search, offer)
  } by {
    frontier_has_what_belongs(offer, feed.entries, before.rivals, market, number - 1, feed.search)
    frontier_has_what_belongs(offer, feed.entries, after.rivals, market, number, feed.search)
  }
}

proof fn contenders_are_the_same(
  found: [Entry],
  all: [Entry],
  market: Market,
  event: EventNumber,
  search: Search,
) {
  require are_contenders(found, market, event, search), are_contenders(all, market, event, search)
  claim frontier.has_each_once(found, all)
}
