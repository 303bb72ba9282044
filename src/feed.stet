// One buyer's subscription: their list of unbeaten homes, as it was just after some event.
import ./frontier { Entry }
import ./home { Home }
import ./market { EventNumber, Market }
import ./search { Search }

const max_list_size = 5_000

pub type Feed {
  pub readonly search: Search,
  pub readonly last_event: EventNumber,
  entries: List<Entry>,
  max_size: Size,
}

// Makes a fresh subscription.
pub fn Feed.new(market: Market, search: Search, max_size: Size = max_list_size) -> Feed {
  last_event = market.last_event
  entries = frontier.of(contenders(market, last_event, search), max_size)
  Feed { search, last_event, entries, max_size }
}

// The buyer's list. The market has to remember the feed's last event.
pub fn Feed.homes(self, market: Market) -> List<Home> { in_order(market, @entries) }

// The homes that were available just after an event, and within the buyer's limits.
fn contenders(market: Market, event: EventNumber, search: Search) -> List<Entry> {
  var entries = List<Entry>()
  market.each_home_after(event, (offer, home) => {
    if search.entry(offer, home) is some(entry) { entries.push(entry) }
  })

  entries
}

// Sorts by the first preference, then by the second, and so on. Of exact ties, the older offer
// comes first.
fn in_order(market: Market, entries: [Entry]) -> List<Home> {
  entries.sorted_by(entry => (entry.costs, entry.offer)).map(entry => market.home_of(entry.offer))
}
