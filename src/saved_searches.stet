// The searches that buyers have saved. They're stored with the market, but no change to them is an
// event.
import server/store
import ./market { EventNumber }
import ./rejection { Rejection }
import ./search { Search }
import ./search_key { KeyHash }

// The mark is the last event that the search's buyer has seen.
pub data SavedSearch { search: Search, mark: EventNumber }

pub type SavedSearches { by_key: store.Table<KeyHash, SavedSearch> = store.Table() }

pub SavedSearches is store.Tables

pub fn SavedSearches.new() -> SavedSearches { SavedSearches {} }

pub fn SavedSearches.get(self, key: KeyHash) -> SavedSearch? { @by_key.get(key) }

pub fn SavedSearches.add(edit self, key: KeyHash, take saved: SavedSearch, max_count: Size) {
  if @by_key.size() >= max_count { fail Rejection.too_many }
  @by_key.insert(key, saved)
}
