// The saved state: the homes that are on the market, its recent past, and buyers' saved searches.
//
// A buyer's connection may be some events behind, and has to see the market as it was then. So an
// offer is never overwritten. A sale marks it as ended, and a price change also makes a new one.
part market_claims

import server/saved_state
import server/store
import ./home { Home, HomeId, Price }
import ./rejection { Rejection }
import ./saved_searches { SavedSearches }

pub type HistorySize = Int where 1 <= it <= 100_000

pub data Capacity {
  homes: Size = 100_000,          // How many may be available at once.
  history: HistorySize = 10_000,  // How many of the latest events are remembered.
}

// What an agent asks for.
pub type Change = list(Home) | reprice(HomeId, Price) | sell(HomeId) | withdraw(HomeId)

// Each change to the market is an event, and events are numbered from 1.
pub type EventNumber = Int where it >= 0

// An offer has the number of the event that made it.
pub type OfferNumber = EventNumber

pub type EndReason = repriced | sold | withdrawn
pub data End { event: EventNumber, reason: EndReason }

// A home at one price.
pub data Offer { home: Home, agent: Text, end: End? = none }

pub data OfferIndexes { available: store.Index<Text>, ended_by: store.Index<EventNumber> }

pub OfferIndexes is store.Indexes<OfferNumber, Frozen<Offer>> {
  fn add_keys(edit self, _number: OfferNumber, offer: Frozen<Offer>) {
    match offer.end {
      none => @available.add_unique(offer.home.id)
      some(end) => @ended_by.add_unique(end.event)
    }
  }
}

// The rows are Frozen so that the store doesn't pack them, which makes a scan several times slower.
pub type Market {
  pub readonly last_event: EventNumber = 0,
  last_agent: Text = "",  // Who made the last event, which the rules have no other way to know.
  last_forgotten: EventNumber = 0,
  home_count: Size = 0,
  offers: store.Table<OfferNumber, Frozen<Offer>, store.InMemory, OfferIndexes> = store.Table(),
  pub searches: SavedSearches = SavedSearches.new(),
}

pub Market is store.Tables

pub Market is saved_state.Stored {
  // This runs after every change, and nothing is saved if a rule is broken. Each rule is also
  // proved of every change that the broker can make, including any that's added later.
  fn rules(before: Market, after: Market, edit tx: saved_state.Tx) {
    is_past_kept = after.offers.all_changes(before.offers, (number, was, now) => match (was, now) {
      (some(old_offer), some(offer)) => old_offer.value == Offer { ..offer.value, end: none }
      (some(old_offer), none) => old_offer.end is some(end) and end.event <= after.last_forgotten
      (none, _) => number > before.last_event
    })

    kept_past = tx.keeps_rule(
      "an offer only changes by ending, and stays while it's remembered",
      is_past_kept,
    )
    proved require kept_past

    is_by_its_agent = after.offers.all_changes(before.offers, (_, was, now) => match (was, now) {
      (some(old_offer), _) => old_offer.end is not none or old_offer.agent == after.last_agent
      (none, _) => now?.agent == after.last_agent
    })

    kept_agent = tx.keeps_rule("only its agent can make or end an offer", is_by_its_agent)
    proved require kept_agent

    kept_marks = tx.keeps_rule(
      "a saved search keeps its terms, and its mark never goes back",
      after.searches.only_moves_marks_forward(before.searches),
    )
    proved require kept_marks

    // These are too slow to check as the broker runs. A buyer's list relies on them.
    if not tx.skips_proof {
      proved require if before.is_valid() { after.is_valid() and after.keeps_past_of(before) }
    }
  }
}

pub const database = saved_state.Database<Market>.new()

pub fn Market.new() -> Market { Market {} }

// ## Changes

// Makes one event, unless the change is to the price that the home already has.
pub fn Market.apply(edit self, agent: Str, change: Change, capacity: Capacity = Capacity {}) {
  spec before = (old self)
  spec was_valid = before.is_valid()
  claim if was_valid { @is_valid() and @keeps_past_of(before) }

  // A listing is accepted if its id is free and there's room, and any other change if the home is
  // available and is the agent's own.
  claim if was_valid {
    succeeds
      == if change is :list(home) {
        before.home_count < capacity.homes
          and every number: OfferNumber { before.open_offer(number)?.home.id != home.id }
      } else {
        any number: OfferNumber {
          before.open_offer(number) is some(offer)
            and offer.home.id == change.id()
            and offer.agent == agent
        }
      }
  }

  claim if fails { identical(self, before) }

  // No one can change or remove another agent's listing, or one that they didn't name.
  claim every number: OfferNumber {
    if before.open_offer(number) is some(offer)
        and (offer.agent != agent or offer.home.id != change.id()) {
      @open_offer(number) == offer
    }
  }

  // The homes on the market are then as the agent asked.
  claim if was_valid and succeeds { @shows(before, agent, change) }

  event = @last_event + 1
  match change {
    :list(home) => {
      if @offers.count_by(it => it.available, home.id) > 0 { fail Rejection.exists }
      if @home_count >= capacity.homes { fail Rejection.full }
      @make_offer(event, Offer { home, agent })
    }
    :reprice(id, price) => {
      (_, offer) = @own_offer(agent, id)
      if offer.home.price == price { return }
      @end_offer(agent, id, End { event, reason: :repriced })
      @make_offer(event, Offer { home: Home { ..offer.home, price }, agent })
    }
    :sell(id) => @end_offer(agent, id, End { event, reason: :sold })
    :withdraw(id) => @end_offer(agent, id, End { event, reason: :withdrawn })
  }

  @last_event = event
  @last_agent = agent
  prove if was_valid { @is_valid() }
  prove if was_valid { @keeps_past_of(before) }
  prove if was_valid { @shows(before, agent, change) }
  spec changed = self
  @forget_old_events(capacity.history)
  prove if was_valid { @is_valid() and @keeps_past_of(changed) } by {
    forgetting_is_safe(changed, self)
  }
}

fn Market.own_offer(self, agent: Str, id: HomeId) -> (OfferNumber, Frozen<Offer>) {
  (number, offer) = @offers.find(it => it.available, id) else fail Rejection.missing
  if offer.agent != agent { fail Rejection.not_yours }
  (number, offer)
}

fn Market.make_offer(edit self, number: OfferNumber, take offer: Offer) {
  @offers.insert(number, Frozen.of(offer))
  @home_count += 1
}

fn Market.end_offer(edit self, agent: Str, id: HomeId, end: End) {
  (number, offer) = @own_offer(agent, id)
  @offers.put(number, Frozen.of(Offer { ..offer.value, end }))
  @home_count -= 1
}

fn Market.forget_old_events(edit self, history: HistorySize) {
  claim @last_forgotten == max(old @last_forgotten, @last_event - history)
  claim @has_only_forgotten(old self)

  while @last_event - @last_forgotten > history {
    // An event ends at most one offer, so each pass removes all that its event ended.
    invariant old @last_forgotten
      <= @last_forgotten
      <= max(old @last_forgotten, @last_event - history)

    // No pass touches an offer that a remembered event still needs.
    invariant @has_only_forgotten(old self)

    @last_forgotten += 1
    if @offer_ended_by(@last_forgotten) is some((number, _)) { @offers.remove(number) }
  }
}

// ## The past

// Whether the market as it was just after this event is still known, with each event since.
pub fn Market.remembers(self, event: EventNumber) -> Bool {
  @last_forgotten <= event <= @last_event
}

pub fn Market.home_of(self, offer: OfferNumber) -> Home {
  claim @home_in(offer) == result

  @offers.get(offer)?.home else panic("an offer stays while the event that ended it is remembered")
}

fn Market.offer_ended_by(self, event: EventNumber) -> (OfferNumber, Frozen<Offer>)? {
  claim if result is some((number, offer)) { identical(@offers.row(number), some(offer)) }
  claim every number: OfferNumber {
    (@offers.row(number)?.end?.event == event) == (result is some((found, _)) and found == number)
  }

  @offers.find(it => it.ended_by, event)
}

// The offers that an event ended and made. It can be looked up once, and shown to many buyers.
pub data EventRecord {
  event: EventNumber,
  ended: (OfferNumber, Frozen<Offer>)?,
  made: Frozen<Offer>?,
}

pub fn Market.record_of(self, event: EventNumber) -> EventRecord {
  claim result.event == event and if event > 0 { @had(result) }

  EventRecord { event, ended: @offer_ended_by(event), made: @offers.get(event) }
}

// The offers that had been made by an event. The homes that were available just after it are those
// whose offers hadn't ended by then.
pub inline fn Market.offers_through(
  self,
  event: EventNumber,
) -> store.Iter<OfferNumber, Frozen<Offer>> {
  require @remembers(event)

  @offers.all().through(event)
}

pub fn Offer.had_ended_by(self, event: EventNumber) -> Bool {
  @end is some(end) and end.event <= event
}

// ## One home's offers
//
// A price change links two offers, since the event that ends one is the number of the next. An id
// that's listed again has no such link, so it's another home.

// The home's open offer, or else the one that it was sold or withdrawn at.
pub fn Market.latest_offer(self, first: OfferNumber) -> (OfferNumber, Frozen<Offer>) {
  claim @home_in(result.0) == result.1.home and @end_reason(result.0) == result.1.end?.reason
  claim @end_reason(result.0) != :repriced
  claim if @is_valid() {
    @is_same_home(first, result.0)
      and if result.1.end is none { @home_after(@last_event, result.0) == result.1.home }
  }

  var number = first
  loop {
    invariant if @is_valid() and number != first { @is_same_home(first, number) }

    offer = @offers.get(number) else panic("a home's offers are forgotten from the oldest on")
    some(End { event, reason: :repriced }) = offer.end else return (number, offer)
    number = event
  }
}

// The offer that an available home had just after an event, or none if it was listed later.
pub fn Market.offer_as_of(self, open: OfferNumber, event: EventNumber) -> OfferNumber? {
  require @remembers(event)

  spec is_open = @is_valid() and @home_after(@last_event, open) is not none
  claim every was: OfferNumber {
    if is_open {
      (result == was) == (@is_same_home(was, open) and @home_after(event, was) is not none)
    }
  }

  var number = open
  while number > event {
    invariant if is_open {
      @is_same_home(number, open) and @home_after(max(number, event), number) is not none
    }

    prove every was: OfferNumber {
      if is_open and was < number and @is_same_home(was, open) {
        any earlier: OfferNumber { @reason_ended_by(number, earlier) == :repriced }
      }
    } by {
      offers_are_linked(self, was, number)
    }

    number = (try @offer_ended_by(number)).0
  }

  number
}
