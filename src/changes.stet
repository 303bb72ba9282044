// The net difference between a buyer's list at their mark and their list now.
part of feed

// The homes that left come first, in the old list's order, and then the rest in the new list's.
pub fn Feed.changes_since(self, market: Market, mark: EventNumber) -> List<News> {
  require market.remembers(mark), @last_event == market.last_event

  before = list_at(market, mark, @search).sorted_by(rank)
  now = @entries.sorted_by(rank)
  old_offers = Set.of(before.map(entry => entry.offer))
  left = before.filter_map(entry => how_it_left(entry.offer, now, market, @search))
  came = now.filter_map(entry => how_it_came(entry.offer, old_offers, market, mark))
  left + came
}

// The list just after an event, however long it was.
fn list_at(market: Market, event: EventNumber, search: Search) -> List<Entry> {
  found = contenders(market, event, search)
  count = found.size
  frontier.of(found, max_size: count) catch frontier.TooLong(_) {
    panic("there's room for every entry")
  }
}

// The line for an offer on the old list, or none if its home is on the new one too.
fn how_it_left(old_offer: OfferNumber, now: [Entry], market: Market, search: Search) -> News? {
  (number, offer) = market.latest_offer(old_offer)
  id = copy offer.home.id
  if offer.end is some(end) { return departure(id, end.reason, winner: none) }
  entry = search.entry(number, offer.home) else return :priced_out(id)
  winner = try now.first_where(rival => rival.beats(entry))
  :displaced(id, by: market.home_of(winner.offer).id)
}

// The line for an offer on the new list, or none if its home was on the old one at this price.
fn how_it_came(
  offer: OfferNumber,
  old_offers: Set<OfferNumber>,
  market: Market,
  mark: EventNumber,
) -> News? {
  home = market.home_of(offer)
  earlier = market.offer_as_of(offer, mark) else return :arrived(home)
  has_same_price = market.home_of(earlier).price == home.price
  if old_offers.has(earlier) {
    if has_same_price { none } else { :repriced(home) }
  } else {
    if has_same_price { :resurfaced(home) } else { :arrived(home) }
  }
}
