// For the prover: why a notice tells just what its event did to a list.
part of feed

// The difference has just the offers that left the list and those that joined it.
spec fn Effect.is_exact(self, market: Market, search: Search) -> Bool {
  opaque

  event = @record.event
  removed = @difference.removed
  added = @difference.added
  market.is_valid()
    and market.had(@record)
    and is_gone(@gone, market, event, search)
    and is_come(@come, market, event, search)
    and has_no_repeats(removed)
    and has_no_repeats(added)
    and (every entry in removed { competes(entry, market, event - 1, search) })
    and (every entry in added { competes(entry, market, event, search) })
    and (every offer: OfferNumber {
      has_offer(removed, offer)
        == (belongs(market, event - 1, search, offer) and not belongs(market, event, search, offer))
    })
    and (every offer: OfferNumber {
      has_offer(added, offer)
        == (belongs(market, event, search, offer) and not belongs(market, event - 1, search, offer))
    })
    and (every entry in removed {
      @gone == entry or (@come is some(winner) and added.has(winner) and dominates(winner, entry))
    })
}

spec fn Effect.leads_to_list(self, entries: [Entry], market: Market, search: Search) -> Bool {
  every entry in @difference.applied_to(entries) {
    competes(entry, market, @record.event, search)
      and belongs(market, @record.event, search, entry.offer)
  }
}

proof fn effect_is_exact(
  effect: Effect,
  entries: [Entry],
  before: [Entry],
  after: [Entry],
  market: Market,
  search: Search,
) {
  spec event = effect.record.event
  spec removed = effect.difference.removed
  spec added = effect.difference.added
  spec next = effect.difference.applied_to(entries)

  require market.is_valid(), market.had(effect.record)
  require is_gone(effect.gone, market, event, search), is_come(effect.come, market, event, search)
  require are_contenders(before, market, event - 1, search), is_frontier(entries, before)
  require are_contenders(after, market, event, search),
    is_frontier(next, after),
    has_no_repeats(next)
  require frontier.is_next(before, effect.gone, effect.come, after), has_no_repeats(removed)
  require every entry in added { not entries.has(entry) }
  require every entry: Entry {
    removed.has(entry)
      == (entries.has(entry)
        and (effect.gone == entry or (effect.come is some(winner) and dominates(winner, entry))))
  }

  claim effect.is_exact(market, search)
  claim effect.leads_to_list(entries, market, search)

  prove every offer: OfferNumber {
    has_offer(entries, offer) == belongs(market, event - 1, search, offer)
  } by {
    frontier_has_what_belongs(offer, entries, before, market, event - 1, search)
  }

  prove every offer: OfferNumber {
    has_offer(next, offer) == belongs(market, event, search, offer)
  } by {
    frontier_has_what_belongs(offer, next, after, market, event, search)
  }

  prove every entry in entries { competes(entry, market, event - 1, search) }
  prove every entry in next { competes(entry, market, event, search) }
  prove every was in entries {
    every now in next {
      if was.offer == now.offer { was == now }
    }
  }

  prove every entry in added { next.has(entry) }
  prove has_no_repeats(added)
  prove every entry in removed { competes(entry, market, event - 1, search) }
  prove every entry in added { competes(entry, market, event, search) }
  prove every entry in entries { next.has(entry) != removed.has(entry) }
  prove every entry in next { entries.has(entry) != added.has(entry) }
  prove every offer: OfferNumber {
    has_offer(removed, offer) == (has_offer(entries, offer) and not has_offer(next, offer))
  }

  prove every offer: OfferNumber {
    has_offer(added, offer) == (has_offer(next, offer) and not has_offer(entries, offer))
  }

  prove every entry in removed {
    effect.gone == entry or (effect.come is some(winner) and added.has(winner))
  } by {
    if effect.come is some(winner) and dominates(winner, entry) {
      frontier.winner_joins(winner, entry, entries, before, effect.gone, next, after)
    }
  }
}

// ## The three parts of a notice

spec fn Effect.own_entries(self) -> [Entry] {
  @difference.removed.filter(entry => @gone == entry)
    + @difference.added.filter(entry => @come == entry)
}

spec fn Effect.displaced(self) -> [Entry] { @difference.removed.filter(entry => @gone != entry) }
spec fn Effect.resurfaced(self) -> [Entry] { @difference.added.filter(entry => @come != entry) }

spec fn News.is_about(self, entry: Entry, market: Market) -> Bool {
  market.home_in(entry.offer)?.id == @id()
}

// The lines are true, and there's one for each of these entries' homes.
spec fn tells_of(
  news: [News],
  entries: [Entry],
  market: Market,
  event: EventNumber,
  search: Search,
) -> Bool {
  (every line in news { line.is_true(market, event, search) })
    and (every line in news {
      any entry in entries { line.is_about(entry, market) }
    })
    and (every entry in entries {
      any line in news { line.is_about(entry, market) }
    })
    and news.all_distinct(line => line.id())
}

proof fn arrival_is_news(line: News, home: Home, effect: Effect, state: Market, search: Search) {
  spec event = effect.record.event

  require effect.is_exact(state, search), state.home_in(event) == home
  require effect.come is some(newcomer) and effect.difference.added.has(newcomer)
  require if effect.gone is some(leaver) and effect.difference.removed.has(leaver) {
    line == :repriced(home)
  } else {
    line == :arrived(home)
  }

  claim tells_of([line], effect.own_entries(), state, event, search)

  prove state.is_valid() and event > 0
  market.what_an_event_changes(state, event)
  market.what_a_repricing_makes(state, event)
  prove belongs(state, event, search, event) and state.home_after(event, event) == home
  if effect.gone is some(leaver) and effect.difference.removed.has(leaver) {
    prove belongs(state, event - 1, search, leaver.offer)
    prove state.home_in(leaver.offer)?.id == home.id
      and state.reason_ended_by(event, leaver.offer) == :repriced
    prove was_ended(home.id, :repriced, state, event, search)
  } else {
    prove every offer: OfferNumber {
      if belongs(state, event - 1, search, offer) { state.home_in(offer)?.id != home.id }
    } by {
      prove is_admitted(offer, state, event - 1, search)
      market.ids_differ(state, event, offer, event)
      prove if state.reason_ended_by(event, offer) is not none {
        not belongs(state, event, search, offer) and has_offer(effect.difference.removed, offer)
      }
    }
  }

  prove line.is_true(state, event, search)
}

proof fn departure_is_news(
  line: News,
  id: HomeId,
  reason: EndReason,
  winner: HomeId?,
  effect: Effect,
  state: Market,
  search: Search,
) {
  spec event = effect.record.event

  require effect.is_exact(state, search), line == departure(id, reason, winner)
  require effect.gone is some(leaver)
    and effect.difference.removed.has(leaver)
    and state.home_in(leaver.offer)?.id == id
    and state.reason_ended_by(event, leaver.offer) == reason
  require if effect.come is some(loser) {
    not effect.difference.added.has(loser)
      and winner is some(by)
      and is_beaten_by(by, loser.offer, state, event, search)
  } else {
    winner is none
  }

  claim tells_of([line], effect.own_entries(), state, event, search)

  prove state.is_valid() and event > 0
  market.what_an_event_changes(state, event)
  market.what_a_repricing_makes(state, event)
  prove effect.gone is some(leaver) and belongs(state, event - 1, search, leaver.offer)
  prove was_ended(id, reason, state, event, search) and was_on_list(id, state, event, search)
  prove if reason is :repriced {
    state.home_after(event, event)?.id == id and state.home_in(event)?.id == id
  }

  prove line.is_true(state, event, search)
  prove line.id() == id
}

proof fn displacing_is_news(
  news: [News],
  losers: [Home],
  winner: Home,
  effect: Effect,
  state: Market,
  wanted: Search,
) {
  spec event = effect.record.event

  require effect.is_exact(state, wanted),
    are_homes_of(losers, effect.displaced(), state),
    state.home_in(event) == winner
  require news.size == losers.size,
    every i, loser in losers { news[i] == :displaced(loser.id, by: winner.id) }

  claim tells_of(news, effect.displaced(), state, event, wanted)

  others_stay_available(effect, state, wanted)
  prove every entry in effect.displaced() {
    state.home_in(entry.offer) is some(home)
      and News.displaced(home.id, by: winner.id).is_true(state, event, wanted)
  } by {
    prove effect.come is some(newcomer)
      and effect.difference.added.has(newcomer)
      and dominates(newcomer, entry)
    prove belongs(state, event, wanted, event) and belongs(state, event - 1, wanted, entry.offer)
    if effect.come is some(newcomer) and state.home_in(entry.offer) is some(home) {
      search.entries_compare_as_homes_do(wanted, winner, newcomer, home, entry)
      prove is_beaten_by(winner.id, entry.offer, state, event, wanted)
    }
  }

  lines_follow_homes(news, losers, effect.displaced(), state)
}

proof fn resurfacing_is_news(
  news: [News],
  homes: [Home],
  effect: Effect,
  state: Market,
  search: Search,
) {
  spec event = effect.record.event

  require effect.is_exact(state, search), are_homes_of(homes, effect.resurfaced(), state)
  require news.size == homes.size, every i, home in homes { news[i] == :resurfaced(home) }

  claim tells_of(news, effect.resurfaced(), state, event, search)

  others_stay_available(effect, state, search)

  lines_follow_homes(news, homes, effect.resurfaced(), state)
}

proof fn lines_follow_homes(news: [News], homes: [Home], entries: [Entry], market: Market) {
  require are_homes_of(homes, entries, market), have_different_ids(entries, market)
  require news.size == homes.size, every i, home in homes { news[i].id() == home.id }
  claim every line in news {
    any entry in entries { line.is_about(entry, market) }
  }

  claim every entry in entries {
    any line in news { line.is_about(entry, market) }
  }

  claim news.all_distinct(line => line.id())
}

// The homes that are displaced or resurface were available both before and after the event.
proof fn others_stay_available(effect: Effect, state: Market, search: Search) {
  spec event = effect.record.event

  require effect.is_exact(state, search)

  claim state.is_valid() and event > 0
  claim every entry in effect.displaced() {
    competes(entry, state, event - 1, search)
      and competes(entry, state, event, search)
      and entry.offer < event
  }

  claim every entry in effect.resurfaced() {
    competes(entry, state, event - 1, search)
      and competes(entry, state, event, search)
      and entry.offer < event
  }

  claim have_different_ids(effect.displaced(), state)
    and have_different_ids(effect.resurfaced(), state)

  prove state.is_valid() and event > 0
  market.what_an_event_changes(state, event)
  contenders_have_different_ids(effect.displaced(), state, event - 1, search)
  contenders_have_different_ids(effect.resurfaced(), state, event, search)
}

spec fn share_no_id(first: [Entry], second: [Entry], market: Market) -> Bool {
  every a in first {
    every b in second { market.home_in(a.offer)?.id != market.home_in(b.offer)?.id }
  }
}

proof fn parts_join(
  news: [News],
  first: [News],
  ours: [Entry],
  second: [News],
  theirs: [Entry],
  market: Market,
  event: EventNumber,
  search: Search,
) {
  require tells_of(first, ours, market, event, search),
    tells_of(second, theirs, market, event, search)
  require share_no_id(ours, theirs, market)
  require identical(news, first + second)
  claim tells_of(news, ours + theirs, market, event, search)

  prove every a in first {
    every b in second { a.id() != b.id() }
  }
}

proof fn parts_share_no_id(effect: Effect, state: Market, search: Search) {
  spec event = effect.record.event

  require effect.is_exact(state, search)

  claim share_no_id(effect.own_entries(), effect.displaced(), state)
  claim share_no_id(effect.own_entries() + effect.displaced(), effect.resurfaced(), state)

  others_stay_available(effect, state, search)
  market.what_an_event_changes(state, event)
  prove every own in effect.own_entries() {
    every other in effect.displaced() + effect.resurfaced() {
      state.home_in(own.offer)?.id != state.home_in(other.offer)?.id
    }
  } by {
    market.ids_differ(state, event - 1, own.offer, other.offer)
    market.ids_differ(state, event, own.offer, other.offer)
  }

  prove every a in effect.displaced() {
    every b in effect.resurfaced() { state.home_in(a.offer)?.id != state.home_in(b.offer)?.id }
  } by {
    prove has_offer(effect.difference.removed, a.offer)
      and has_offer(effect.difference.added, b.offer)
    market.ids_differ(state, event, a.offer, b.offer)
  }
}

proof fn parts_tell_news_at(
  news: [News],
  own: [News],
  displaced: [News],
  resurfaced: [News],
  effect: Effect,
  market: Market,
  search: Search,
) {
  spec event = effect.record.event

  require effect.is_exact(market, search),
    tells_of(own, effect.own_entries(), market, event, search)
  require tells_of(displaced, effect.displaced(), market, event, search)
  require tells_of(resurfaced, effect.resurfaced(), market, event, search)

  require identical(news, own + displaced + resurfaced)

  claim tells_news_at(news, market, event, search)

  ours = effect.own_entries() + effect.displaced()
  parts_share_no_id(effect, market, search)

  // The parts are joined one at a time.
  parts_join(
    own + displaced,
    own,
    effect.own_entries(),
    displaced,
    effect.displaced(),
    market,
    event,
    search,
  )
  parts_join(news, own + displaced, ours, resurfaced, effect.resurfaced(), market, event, search)
  all_parts_suffice(news, ours + effect.resurfaced(), effect, market, search)
}

proof fn all_parts_suffice(
  news: [News],
  entries: [Entry],
  effect: Effect,
  market: Market,
  search: Search,
) {
  spec event = effect.record.event

  require effect.is_exact(market, search), tells_of(news, entries, market, event, search)
  require every entry in effect.difference.removed { entries.has(entry) }
  require every entry in effect.difference.added { entries.has(entry) }

  claim tells_news_at(news, market, event, search)

  prove every offer: OfferNumber {
    if belongs(market, event - 1, search, offer) != belongs(market, event, search, offer) {
      has_offer(entries, offer)
    }
  } by {
    prove has_offer(effect.difference.removed, offer) or has_offer(effect.difference.added, offer)
  }
}

// ## Reading a notice

proof fn offers_on_list_are_available(market: Market, event: EventNumber, search: Search) {
  claim every offer: OfferNumber {
    if belongs(market, event, search, offer) {
      is_admitted(offer, market, event, search)
        and market.home_after(event, offer) == market.home_in(offer)
    }
  }
}

proof fn id_has_one_offer(id: HomeId, state: Market, event: EventNumber) {
  require state.is_valid()
  claim every first: OfferNumber {
    every second: OfferNumber {
      if state.home_after(event, first)?.id == id and state.home_after(event, second)?.id == id {
        first == second
      }
    }
  }
}

// A true line says whether its home is on the list, and at what price.
proof fn true_line_decides(
  line: News,
  home: Home,
  state: Market,
  event: EventNumber,
  search: Search,
) {
  require state.is_valid(), event > 0, line.is_true(state, event, search), line.id() == home.id
  claim is_on_list(home, state, event, search) == (line.added_home() == home)

  offers_on_list_are_available(state, event - 1, search)
  offers_on_list_are_available(state, event, search)
  market.what_an_event_changes(state, event)
  market.what_a_repricing_makes(state, event)
  id_has_one_offer(home.id, state, event - 1)
  id_has_one_offer(home.id, state, event)

  match line {
    :displaced(_, winner) => prove every offer: OfferNumber {
      if is_beaten_by(winner, offer, state, event, search) {
        not belongs(state, event, search, offer)
      }
    }
    :sold(_) | :withdrawn(_) => prove every offer: OfferNumber {
      state.home_after(event, offer)?.id != home.id
    }
    else => {}
  }
}
