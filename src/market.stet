// The saved state: the homes that agents have put on the market.
import server/saved_state
import server/store
import ./home { Home }
import ./rejection { Rejection }

const max_homes = 100_000

// Each change to the market is an event, and events are numbered from 1.
pub type EventNumber = Int where it >= 0

// A home on offer. Its key is the number of the event that made the offer.
pub data Offer { home: Home, agent: Text }

pub data OfferIndexes { available: store.Index<Text> }

pub OfferIndexes is store.Indexes<EventNumber, Offer> {
  fn add_keys(edit self, _number: EventNumber, offer: Offer) {
    @available.add_unique(offer.home.id)
  }
}

pub type Market {
  pub readonly last_event: EventNumber = 0,
  offers: store.Table<EventNumber, Offer, store.InMemory, OfferIndexes> = store.Table(),
}

pub Market is store.Tables

pub Market is saved_state.Stored {
  fn rules(_before: Market, _after: Market, edit _tx: saved_state.Tx) {}
}

pub const database = saved_state.Database<Market>.new()

pub fn Market.new() -> Market { Market {} }

pub fn Market.list(edit self, agent: Str, home: Home, capacity: Size = max_homes) {
  if @offers.count_by(it => it.available, home.id) > 0 { fail Rejection.exists }
  if @offers.size() >= capacity { fail Rejection.full }
  @last_event += 1
  @offers.insert(@last_event, Offer { home, agent })
}
