// The searches that buyers have saved. They're stored with the market, but no change to them is an
// event.
import server/store
import ./market { EventNumber }
import ./rejection { Rejection }
import ./search { Search }
import ./search_key { KeyHash }

// The mark is the last event that the search's buyer has seen.
pub data SavedSearch { search: Search, mark: EventNumber }

pub type SavedSearches { by_key: store.Table<KeyHash, SavedSearch> = store.Table() }

pub SavedSearches is store.Tables

pub fn SavedSearches.new() -> SavedSearches { SavedSearches {} }

pub fn SavedSearches.get(self, key: KeyHash) -> SavedSearch? { @by_key.get(key) }

pub fn SavedSearches.add(edit self, key: KeyHash, take saved: SavedSearch, max_count: Size) {
  if @by_key.size() >= max_count { fail Rejection.too_many }
  @by_key.insert(key, saved)
}

// Returns the mark. `last_named` is the latest event that the buyer can have seen.
pub fn SavedSearches.mark_seen(
  edit self,
  key: KeyHash,
  event: EventNumber,
  last_named: EventNumber,
) -> EventNumber {
  saved = @get(key) else fail Rejection.not_saved
  if event > last_named { fail Rejection.bad_event }
  mark = max(saved.mark, event)
  @by_key.put(key, SavedSearch { ..saved, mark })
  mark
}

pub fn SavedSearches.remove(edit self, key: KeyHash) {
  if @get(key) is none { fail Rejection.bad_key }
  @by_key.remove(key)
}
