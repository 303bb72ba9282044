// For the prover: the terms in which claims speak of the market.
part of market

// An offer's home, unless the offer has been forgotten.
pub spec fn Market.home_in(self, number: OfferNumber) -> Home? { @offers.row(number)?.home }

// An offer's home, if it was available just after an event.
pub spec fn Market.home_after(self, event: Int, number: OfferNumber) -> Home? {
  offer = @offers.row(number) else return none
  if number <= event and not (offer.end is some(end) and end.event <= event) {
    offer.home
  } else {
    none
  }
}

// Why an offer ended, if it was this event that ended it.
pub spec fn Market.reason_ended_by(self, event: Int, number: OfferNumber) -> EndReason? {
  if @offers.row(number)?.end is some(end) and end.event == event { end.reason } else { none }
}

// The event ended and made just the offers that its record has.
pub spec fn Market.had(self, record: EventRecord) -> Bool {
  record.event > 0
    and record.made?.home == @home_in(record.event)
    and (if record.ended is some((number, offer)) {
      @home_in(number) == offer.home and @reason_ended_by(record.event, number) == offer.end?.reason
    })
    and every number: OfferNumber {
      (@reason_ended_by(record.event, number) is not none)
        == (record.ended is some((ended, _)) and ended == number)
    }
}

// ## What a change does

spec fn Change.id(self) -> HomeId {
  match self {
    :list(home) => home.id
    :reprice(id, _) | :sell(id) | :withdraw(id) => id
  }
}

// An offer, if its home is available now.
spec fn Market.open_offer(self, number: OfferNumber) -> Offer? {
  if @offers.row(number) is some(offer) and offer.end is none { offer.value } else { none }
}

// The change has been made to `before`, and has added no other offer.
spec fn Market.shows(self, before: Market, agent: Str, change: Change) -> Bool {
  event = before.last_event + 1
  (every number: OfferNumber {
    if before.open_offer(number) is some(offer) and offer.home.id == change.id() {
      match change {
        :list(_) => false
        :reprice(_, price) if price == offer.home.price => identical(self, before)
        :reprice(_, price) => @last_event == event
          and @reason_ended_by(event, number) == :repriced
          and @open_offer(@last_event) is some(made)
          and made.home == Home { ..offer.home, price }
          and made.agent == agent
        :sell(_) => @last_event == event and @reason_ended_by(event, number) == :sold
        :withdraw(_) => @last_event == event and @reason_ended_by(event, number) == :withdrawn
      }
    }
  })
    and (if change is :list(home) {
      @last_event == event
        and @open_offer(@last_event) is some(made)
        and made.home == home
        and made.agent == agent
    })
    and (every number: OfferNumber {
      if @open_offer(number) is some(offer) and before.open_offer(number) != offer {
        number == event and change is :list(_) | :reprice(_, _)
      }
    })
}

// ## What every change keeps true

pub spec fn Market.is_valid(self) -> Bool {
  @last_forgotten <= @last_event
    and @events_are_in_order()
    and @offers_are_apart()
    and @repricings_make_offers()
}

// Each offer was made by a past event, and any end came later and is still remembered.
spec fn Market.events_are_in_order(self) -> Bool {
  every number: OfferNumber {
    if @offers.row(number) is some(offer) {
      number <= @last_event
        and if offer.end is some(end) { max(number, @last_forgotten) < end.event <= @last_event }
    }
  }
}

// An id never has two offers at once.
spec fn Market.offers_are_apart(self) -> Bool {
  every first: OfferNumber {
    every second: OfferNumber {
      if first < second
          and @offers.row(first) is some(earlier)
          and @offers.row(second) is some(later)
          and earlier.home.id == later.home.id {
        earlier.end is some(end) and end.event <= second
      }
    }
  }
}

// An event that ends an offer also makes one just if it's a price change, of the same home.
spec fn Market.repricings_make_offers(self) -> Bool {
  every number: OfferNumber {
    if @offers.row(number) is some(offer) and offer.end is some(end) {
      if @offers.row(end.event) is some(next) {
        end.reason is :repriced
          and next.home == Home { ..offer.home, price: next.home.price }
          and next.home.price != offer.home.price
      } else {
        end.reason is not :repriced
      }
    }
  }
}

// So no home is on the market twice.
pub proof fn ids_differ(
  market: Market,
  event: EventNumber,
  first: OfferNumber,
  second: OfferNumber,
) {
  require market.is_valid()
  claim if market.home_after(event, first) is some(a)
      and market.home_after(event, second) is some(b) {
    (a.id == b.id) == (first == second)
  }
}

// An event adds the offer that it made, and removes the one that it ended.
pub proof fn what_an_event_changes(market: Market, event: EventNumber) {
  require market.is_valid()
  claim every number: OfferNumber {
    if number == event {
      market.home_after(event - 1, number) is none
        and market.home_after(event, number) == market.home_in(number)
    } else if market.reason_ended_by(event, number) is not none {
      number < event
        and market.home_after(event - 1, number) == market.home_in(number)
        and market.home_after(event, number) is none
    } else {
      market.home_after(event, number) == market.home_after(event - 1, number)
    }
  }
}

pub proof fn what_a_repricing_makes(market: Market, event: EventNumber) {
  require market.is_valid()
  claim every number: OfferNumber {
    if market.reason_ended_by(event, number) is some(reason) {
      market.home_in(event)?.id
        == if reason is :repriced { market.home_in(number)?.id } else { none }
    }
  }
}

pub proof fn new_market_is_valid() { claim Market.new().is_valid() }

// The same homes were available after each event that both markets remember.
pub spec fn Market.keeps_past_of(self, earlier: Market) -> Bool {
  earlier.last_event <= @last_event
    and earlier.last_forgotten <= @last_forgotten
    and every event: EventNumber {
      every number: OfferNumber {
        if @last_forgotten <= event <= earlier.last_event {
          @home_after(event, number) == earlier.home_after(event, number)
        }
      }
    }
}

// So it holds across any number of changes.
pub proof fn past_stays_kept(first: Market, second: Market, third: Market) {
  require second.keeps_past_of(first), third.keeps_past_of(second)
  claim third.keeps_past_of(first)
}

// The offers are those of `before`, less the ones that were ended by the events forgotten since.
spec fn Market.has_only_forgotten(self, before: Market) -> Bool {
  every number: OfferNumber {
    if before.offers.row(number)?.end is some(end)
        and before.last_forgotten < end.event <= @last_forgotten {
      @offers.row(number) is none
    } else {
      identical(@offers.row(number), before.offers.row(number))
    }
  }
}

proof fn forgetting_is_safe(before: Market, after: Market) {
  require before.is_valid(), after.has_only_forgotten(before), after.last_event == before.last_event
  require before.last_forgotten <= after.last_forgotten <= after.last_event
  claim after.is_valid() and after.keeps_past_of(before)
}

// ## One home's offers

// Why an offer ended, if it has.
pub spec fn Market.end_reason(self, number: OfferNumber) -> EndReason? {
  @offers.row(number)?.end?.reason
}

// Two offers have one id, which wasn't sold or withdrawn from the first until the second.
pub spec fn Market.is_same_home(self, first: OfferNumber, second: OfferNumber) -> Bool {
  first <= second
    and @home_in(first) is some(home)
    and @home_in(second)?.id == home.id
    and every number: OfferNumber {
      if first <= number < second and @home_in(number)?.id == home.id {
        @end_reason(number) == :repriced
      }
    }
}

// Price changes lead from the first to the second, and change nothing else.
pub proof fn offers_are_linked(market: Market, first: OfferNumber, second: OfferNumber) {
  require market.is_valid()
  decreases max(second - first, 0)
  claim if market.is_same_home(first, second) {
    market.home_in(first) is some(earlier)
      and market.home_in(second) is some(later)
      and later == Home { ..earlier, price: later.price }
  }

  claim if market.is_same_home(first, second) and first < second {
    any number: OfferNumber {
      first <= number and market.reason_ended_by(second, number) == :repriced
    }
  }

  if first < second and market.offers.row(first)?.end is some(end) {
    offers_are_linked(market, end.event, second)
  }
}

// An available home's other offers all ended in price changes.
pub proof fn open_offer_is_the_last(market: Market, first: OfferNumber, open: OfferNumber) {
  require market.is_valid(), market.is_same_home(first, open)
  require market.home_after(market.last_event, open) is not none
  claim market.end_reason(open) is none
  claim every other: OfferNumber {
    if market.is_same_home(first, other) and other != open {
      market.end_reason(other) == :repriced and market.home_after(market.last_event, other) is none
    }
  }
}
