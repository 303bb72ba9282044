// One buyer's list of unbeaten homes, as it was just after some event.
part feed_claims, feed_lemmas, lookout, notice_lemmas, resume, resume_claims, resume_lemmas

import ./frontier { AllEntries, Difference, dominates, Entry, has_no_repeats, is_frontier }
import ./home { Home, HomeId }
import ./market { EndReason, EventRecord, EventNumber, Market, OfferNumber }
import ./search { Search }

pub type Feed {
  pub readonly search: Search,
  pub readonly last_event: EventNumber,
  entries: List<Entry>,
  pub readonly max_size: Size,
  rivals: ProofOnly<List<Entry>>,  // Every home that competes for the list, beaten or not.
}

// Makes a fresh subscription.
pub fn Feed.new(market: Market, search: Search, max_size: Size) -> Feed {
  // It's refused just when the list is too long.
  claim every offers: List<OfferNumber> {
    if is_list(offers, market, market.last_event, search) { succeeds == (offers.size <= max_size) }
  }

  claim if succeeds {
    result.is_right_for(market)
      and result.last_event == market.last_event
      and result.search == search
      and result.max_size == max_size
  }

  last_event = market.last_event
  found = contenders(market, last_event, search)
  spec rivals = found
  prove every offers: List<OfferNumber> {
    if is_list(offers, market, last_event, search) { offers.size == frontier.unbeaten_count(found) }
  } by {
    sizes_agree(offers, found, market, last_event, search)
  }

  entries = frontier.of(found, max_size)
  Feed { search, last_event, entries, max_size, rivals: proof_only(rivals) }
}

// The buyer's list. The market has to remember the feed's last event.
pub fn Feed.homes(self, market: Market) -> List<Home> {
  claim if @is_right_for(market) {
    every home: Home {
      result.has(home) == is_on_list(home, market, @last_event, @search)
    }
  }

  claim if @is_right_for(market) and market.is_valid() { result.all_distinct(home => home.id) }
  claim if @is_right_for(market) {
    every home in result { not @search.ruled_out.has(home.id) }
  }

  prove every offer: OfferNumber {
    if @is_right_for(market) {
      has_offer(@entries, offer) == belongs(market, @last_event, @search, offer)
    }
  } by {
    has_just_what_belongs(self, market, offer)
  }

  prove if @is_right_for(market) {
    every entry in @entries {
      market.home_after(@last_event, entry.offer) is some(home)
        and market.home_in(entry.offer) == home
    }
  }

  prove if @is_right_for(market) and market.is_valid() { have_different_ids(@entries, market) } by {
    contenders_have_different_ids(@entries, market, @last_event, @search)
  }

  ranked_homes(market, @entries)
}

// The homes that were available just after an event, and within the buyer's limits.
fn contenders(market: Market, event: EventNumber, search: Search) -> List<Entry> {
  claim are_contenders(result, market, event, search)

  var entries = List<Entry>()
  for row in market.offers_through(event) {
    invariant has_no_repeats(entries)
    invariant every entry in entries {
      competes(entry, market, event, search) and not _rest.rows_left().has(entry.offer)
    }

    invariant every offer: OfferNumber {
      if is_admitted(offer, market, event, search) and not _rest.rows_left().has(offer) {
        has_offer(entries, offer)
      }
    }

    row.read(offer => {
      if not offer.had_ended_by(event) and search.entry(row.key(), offer.home) is some(entry) {
        entries.push(entry)
      }
    })
  }

  entries
}

fn ranked_homes(market: Market, entries: [Entry]) -> List<Home> {
  claim are_homes_of(result, entries, market)

  ranked(entries).map(entry => market.home_of(entry.offer))
}

fn ranked(entries: [Entry]) -> List<Entry> {
  claim if has_no_repeats(entries) { frontier.has_each_once(result, entries) }

  entries.sorted_by(rank)
}

// Lists go by the first preference, then by the second, and so on. Of exact ties, the older offer
// comes first.
fn rank(entry: Entry) -> (frontier.Costs, Int) { (entry.costs, entry.offer) }

// ## Notices

pub type News =
  | arrived(Home)     // It's on the list because it was listed, or because its price changed.
  | repriced(Home)    // It stays on the list at a new price.
  | resurfaced(Home)  // It's on the list because the home that beat it no longer does.
  | displaced(HomeId, by: HomeId)
  | sold(HomeId)
  | withdrawn(HomeId)
  | priced_out(HomeId)  // Its new price is outside the buyer's limits.

// What one event means for one buyer. Most have no news.
pub type Notice {
  pub readonly event: EventNumber,
  pub readonly news: List<News>,
  difference: Difference,
  rivals: ProofOnly<List<Entry>>,
}

// Whether the next event needs no scan of the market, and has only a short notice.
pub fn Feed.is_next_quick(self, market: Market) -> Bool {
  record = market.record_of(@last_event + 1)
  frontier.is_quick(@entries, entry_gone(record, @search), entry_come(record, @search))
}

// The market has to remember the feed's last event, and have a later one.
pub fn Feed.next_notice(self, market: Market) -> Notice {
  require market.remembers(@last_event), @last_event < market.last_event

  spec is_in_step = market.is_valid() and @is_right_for(market)
  claim if succeeds { result.event == @last_event + 1 }
  claim if is_in_step and succeeds { result.keeps_right(self, market) }
  claim if is_in_step and succeeds { tells_news_at(result.news, market, result.event, @search) }

  // It's refused just when a fresh subscription would be.
  claim every offers: List<OfferNumber> {
    if is_in_step and is_list(offers, market, @last_event + 1, @search) {
      succeeds == (offers.size <= @max_size)
    }
  }

  event = @last_event + 1
  record = market.record_of(event)
  gone = entry_gone(record, @search)
  come = entry_come(record, @search)

  spec rivals = rivals_after(@rivals, gone, come)
  prove if is_in_step {
    frontier.is_next(@rivals, gone, come, rivals) and are_contenders(rivals, market, event, @search)
  } by {
    contenders_follow_event(@rivals, gone, come, market, event, @search)
  }

  prove every found: List<Entry> {
    if is_in_step and are_contenders(found, market, event, @search) {
      frontier.has_each_once(found, rivals)
    }
  } by {
    contenders_are_the_same(found, rivals, market, event, @search)
  }

  prove every offers: List<OfferNumber> {
    if is_in_step and is_list(offers, market, event, @search) {
      offers.size == frontier.unbeaten_count(rivals)
    }
  } by {
    sizes_agree(offers, rivals, market, event, @search)
  }

  all = AllEntries { before: @rivals, after: proof_only(rivals) }
  difference = frontier.difference(
    @entries,
    gone,
    come,
    () => contenders(market, event, @search),
    @max_size,
    all,
  )
  effect = Effect { record, gone, come, difference }
  prove if is_in_step {
    effect.is_exact(market, @search) and effect.leads_to_list(@entries, market, @search)
  } by {
    effect_is_exact(effect, @entries, @rivals, rivals, market, @search)
  }

  news = @news_of(market, effect)
  Notice { event, news, difference: effect.difference, rivals: all.after }
}

// The offer that the event ended, if it was within the buyer's limits.
fn entry_gone(record: EventRecord, search: Search) -> Entry? {
  claim every market: Market {
    if market.is_valid() and market.had(record) { is_gone(result, market, record.event, search) }
  }

  (number, offer) = try record.ended
  search.entry(number, offer.home)
}

// The offer that the event made, if it's within the buyer's limits.
fn entry_come(record: EventRecord, search: Search) -> Entry? {
  claim every market: Market {
    if market.is_valid() and market.had(record) { is_come(result, market, record.event, search) }
  }

  search.entry(record.event, (try record.made).home)
}

// What an event does to a list. `gone` and `come` are the event's own offers, on the list or not.
data Effect { record: EventRecord, gone: Entry?, come: Entry?, difference: Difference }

// The home that the event is about comes first, and then what it did to the others.
fn Feed.news_of(self, market: Market, effect: Effect) -> List<News> {
  spec is_known =
    effect.is_exact(market, @search) and effect.leads_to_list(@entries, market, @search)
  claim if is_known { tells_news_at(result, market, effect.record.event, @search) }

  var news = @own_news(market, effect)
  displaced = @displaced_news(market, effect)
  resurfaced = @resurfaced_news(market, effect)
  spec first = news
  spec second = displaced
  spec third = resurfaced
  news.append(displaced)
  news.append(resurfaced)
  prove if is_known { tells_news_at(news, market, effect.record.event, @search) } by {
    parts_tell_news_at(news, first, second, third, effect, market, @search)
  }

  news
}

// This has one line at most.
fn Feed.own_news(self, market: Market, effect: Effect) -> List<News> {
  spec is_known =
    effect.is_exact(market, @search) and effect.leads_to_list(@entries, market, @search)
  claim if is_known {
    tells_of(result, effect.own_entries(), market, effect.record.event, @search)
  }

  Effect { record, gone, come, difference } = effect
  spec event = record.event
  was_on_list = difference.removed.any(entry => gone == entry)
  if record.made is some(offer) and difference.added.any(entry => come == entry) {
    line: News = if was_on_list { :repriced(offer.home) } else { :arrived(offer.home) }
    prove if is_known {
      tells_of([line], effect.own_entries(), market, event, @search)
    } by {
      arrival_is_news(line, offer.home, effect, market, @search)
    }

    return [line]
  }

  if not was_on_list { return [] }
  (_, offer) = record.ended else panic("the event ended an offer")
  winner = come.map(loser => market.home_of(@best_that_beats(loser, difference).offer).id)
  reason = offer.end?.reason else panic("the event ended this offer")
  line = departure(offer.home.id, reason, winner)
  prove if is_known {
    gone is some(leaver)
      and market.home_in(leaver.offer) == offer.home
      and market.reason_ended_by(event, leaver.offer) == reason
  }

  prove if is_known and come is some(loser) {
    winner is some(id) and is_beaten_by(id, loser.offer, market, event, @search)
  }

  prove if is_known {
    tells_of([line], effect.own_entries(), market, event, @search)
  } by {
    departure_is_news(line, offer.home.id, reason, winner, effect, market, @search)
  }

  [line]
}

fn Feed.displaced_news(self, market: Market, effect: Effect) -> List<News> {
  spec is_known = effect.is_exact(market, @search)
  claim if is_known {
    tells_of(result, effect.displaced(), market, effect.record.event, @search)
  }

  winner = effect.record.made else return []
  losers = ranked_homes(market, effect.difference.removed.filter(entry => effect.gone != entry))
  news: List<News> = losers.map(loser => :displaced(loser.id, by: winner.home.id))
  prove if is_known {
    tells_of(news, effect.displaced(), market, effect.record.event, @search)
  } by {
    displacing_is_news(news, losers, winner.home, effect, market, @search)
  }

  news
}

fn Feed.resurfaced_news(self, market: Market, effect: Effect) -> List<News> {
  spec is_known = effect.is_exact(market, @search)
  claim if is_known {
    tells_of(result, effect.resurfaced(), market, effect.record.event, @search)
  }

  homes = ranked_homes(market, effect.difference.added.filter(entry => effect.come != entry))
  news: List<News> = homes.map(home => :resurfaced(home))
  prove if is_known {
    tells_of(news, effect.resurfaced(), market, effect.record.event, @search)
  } by {
    resurfacing_is_news(news, homes, effect, market, @search)
  }

  news
}

// Why a home has left the list by an event of its own. If it's still within the buyer's limits,
// `winner` is a home that now beats it.
fn departure(id: HomeId, reason: EndReason, winner: HomeId?) -> News {
  match (reason, winner) {
    (:sold, _) => :sold(id)
    (:withdrawn, _) => :withdrawn(id)
    (:repriced, some(by)) => :displaced(id, by)
    (:repriced, none) => :priced_out(id)
  }
}

fn Feed.best_that_beats(self, loser: Entry, difference: Difference) -> Entry {
  claim difference.applied_to(@entries).has(result) and dominates(result, loser)

  var entries = copy @entries
  difference.apply_to(edit entries)
  entries.filter(entry => entry.beats(loser)).min_by(rank)
    else panic("an entry that's off the frontier is beaten by one that's on it")
}

pub fn Feed.advance(edit self, notice: Notice) {
  require notice.event == @last_event + 1
  claim every market: Market {
    if notice.keeps_right(old self, market) { @is_right_for(market) }
  }

  claim @last_event == notice.event and @search == old @search and @max_size == old @max_size

  notice.difference.apply_to(edit @entries)
  @last_event = notice.event
  @rivals = notice.rivals
}
