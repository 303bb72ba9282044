// The news since a mark, which RESUME tells. It's the net difference between a buyer's list at
// their mark and their list now.
part of feed

// The homes that left come first, in the old list's order, and then the rest in the new list's.
pub fn Feed.news_since(self, market: Market, mark: EventNumber) -> List<News> {
  require market.remembers(mark), @last_event == market.last_event

  spec is_in_step = market.is_valid() and @is_right_for(market)
  claim if is_in_step { tells_news_since(result, market, mark, @search) }

  lists = Lists {
    search: @search,
    mark,
    before: list_at(market, mark, @search),
    now: ranked(@entries),
  }

  prove are_the_list(lists.before, market, lists.mark, lists.search)
  prove if is_in_step {
    are_the_list(lists.now, market, market.last_event, lists.search)
  } by {
    frontier_is_the_list(lists.now, @rivals, market, market.last_event, lists.search)
  }

  left = lists.what_left(market)
  came = lists.what_came(market)
  spec first = left
  spec second = came
  news = left + came
  prove if is_in_step { tells_news_since(news, market, mark, @search) } by {
    parts_tell_news_since(news, first, second, market, mark, @search)
  }

  news
}

// The list just after an event, however long it was.
fn list_at(market: Market, event: EventNumber, search: Search) -> List<Entry> {
  claim are_the_list(result, market, event, search)

  found = contenders(market, event, search)
  spec rivals = found
  count = found.size
  unbeaten = frontier.of(found, max_size: count) catch frontier.TooLong(_) {
    panic("there's room for every entry")
  }

  entries = ranked(unbeaten)
  proof frontier_is_the_list(entries, rivals, market, event, search)
  entries
}

// A search's list at its mark and its list now, each in order.
data Lists { search: Search, mark: EventNumber, before: List<Entry>, now: List<Entry> }

fn Lists.what_left(self, market: Market) -> List<News> {
  spec is_known = @are_right_for(market)
  claim if is_known { tells_what_left(result, market, @mark, @search) }

  prove if is_known { have_different_ids(@before, market) } by {
    contenders_have_different_ids(@before, market, @mark, @search)
  }

  var news = List<News>()
  for at, entry in @before {
    invariant if is_known { tells_fates(news, @before[..at], market, @search) }
    invariant if is_known { names_each_once(news, @before[..at], market) }

    if @how_it_left(entry.offer, market) is some(line) { news.push(line) }
  }

  news
}

// The line for an offer on the old list, or none if its home is on the new one too.
fn Lists.how_it_left(self, old_offer: OfferNumber, market: Market) -> News? {
  spec is_known = @are_right_for(market)
  claim if is_known {
    if result is some(line) {
      line.is_fate_of(old_offer, market, @search) and market.home_in(old_offer)?.id == line.id()
    } else {
      is_still_on_list(old_offer, market, @search)
    }
  }

  (number, offer) = market.latest_offer(old_offer)
  id = copy offer.home.id
  if offer.end is some(end) { return departure(id, end.reason, winner: none) }
  entry = @search.entry(number, offer.home) else return :priced_out(id)
  prove if is_known {
    is_judged_by(entry, @now, market, market.last_event, @search)
  } by {
    list_decides(entry, @now, market, market.last_event, @search)
  }

  winner = try @now.first_where(rival => rival.beats(entry))
  :displaced(id, by: market.home_of(winner.offer).id)
}

fn Lists.what_came(self, market: Market) -> List<News> {
  spec is_known = @are_right_for(market)
  claim if is_known { tells_what_came(result, market, @mark, @search) }

  prove if is_known { have_different_ids(@now, market) } by {
    contenders_have_different_ids(@now, market, market.last_event, @search)
  }

  old_offers = Set.of(@before.map(entry => entry.offer))
  prove every was: OfferNumber { old_offers.has(was) == has_offer(@before, was) }
  prove if is_known { @are_old_offers(old_offers, market) }
  prove if is_known {
    every entry in @now {
      market.home_after(market.last_event, entry.offer) is not none
    }
  }

  var news = List<News>()
  for at, entry in @now {
    invariant if is_known { tells_news(news, @now[..at], market, @mark, @search) }
    invariant if is_known { names_each_once(news, @now[..at], market) }

    if @how_it_came(entry.offer, old_offers, market) is some(line) { news.push(line) }
  }

  prove if is_known { tells_what_came(news, market, @mark, @search) } by {
    news_of_list_is_all(news, @now, market, @mark, @search)
  }

  news
}

// The line for an offer on the new list, or none if its home was on the old one at this price.
fn Lists.how_it_came(
  self,
  offer: OfferNumber,
  old_offers: Set<OfferNumber>,
  market: Market,
) -> News? {
  spec is_known = market.is_valid()
    and market.home_after(market.last_event, offer) is not none
    and @are_old_offers(old_offers, market)
  claim if is_known {
    if result is some(line) {
      line.is_news_of(offer, market, @mark, @search) and market.home_in(offer)?.id == line.id()
    } else {
      is_unchanged(offer, market, @mark, @search)
    }
  }

  home = market.home_of(offer)
  earlier = market.offer_as_of(offer, @mark) else return :arrived(home)
  has_same_price = market.home_of(earlier).price == home.price
  if old_offers.has(earlier) {
    if has_same_price { none } else { :repriced(home) }
  } else {
    if has_same_price { :resurfaced(home) } else { :arrived(home) }
  }
}
