// The searches that buyers have saved. They're stored with the market, but no change to them is an
// event.
import server/store
import ./market { EventNumber }
import ./rejection { Rejection }
import ./search { Search }
import ./search_key { KeyHash }

pub const default_span_seconds = 180 * 24 * 60 * 60

// Agents wait while a change runs, so each one clears away only this many expired searches.
const batch_size = 1_000

pub data SavedSearch {
  search: Search,
  mark: EventNumber,  // The last event that its buyer has seen.
  renewed: Moment,    // The time of its SAVE, or of its latest SEEN.
}

pub data SearchIndexes { renewed: store.Index<Moment> }

pub SearchIndexes is store.Indexes<KeyHash, SavedSearch> {
  fn add_keys(edit self, _key: KeyHash, saved: SavedSearch) { @renewed.add(saved.renewed) }
}

pub type SavedSearches {
  // How long a search lasts. It's saved so that a start with another span can tell what had
  // expired.
  pub readonly span: Duration = Duration.from_seconds(default_span_seconds),
  by_key: store.Table<KeyHash, SavedSearch, store.InMemory, SearchIndexes> = store.Table(),
}

pub SavedSearches is store.Tables

pub fn SavedSearches.new() -> SavedSearches { SavedSearches {} }

// Returns none for a search that has expired, whether or not it's been cleared away.
pub fn SavedSearches.get(self, key: KeyHash, now: Moment) -> SavedSearch? {
  saved = try @by_key.get(key)
  if saved.renewed > now - @span { saved } else { none }
}

pub fn SavedSearches.add(
  edit self,
  key: KeyHash,
  search: Search,
  mark: EventNumber,
  max_count: Size,
  now: Moment,
) {
  live_count = @by_key.all_by(it => it.renewed).after(now - @span).count()
  if live_count >= max_count { fail Rejection.too_many }
  _ = @clear_expired(now)
  @by_key.insert(key, SavedSearch { search, mark, renewed: now })
}

// Returns the mark. `last_named` is the latest event that the buyer can have seen.
pub fn SavedSearches.mark_seen(
  edit self,
  key: KeyHash,
  event: EventNumber,
  last_named: EventNumber,
  now: Moment,
) -> EventNumber {
  saved = @get(key, now) else fail Rejection.not_saved
  if event > last_named { fail Rejection.bad_event }
  mark = max(saved.mark, event)
  @by_key.put(key, SavedSearch { ..saved, mark, renewed: now })
  mark
}

pub fn SavedSearches.remove(edit self, key: KeyHash, now: Moment) {
  if @get(key, now) is none { fail Rejection.bad_key }
  @by_key.remove(key)
}

// The span only changes once all that expired under the old one is gone, or a longer span would
// bring it back. That may take several calls.
pub fn SavedSearches.move_to_span(edit self, span: Duration, now: Moment) {
  if @clear_expired(now) == 0 { @span = span }
}

// Removes a batch of expired searches, and returns how many.
fn SavedSearches.clear_expired(edit self, now: Moment) -> Size {
  expired = @by_key.all_by(it => it.renewed).through(now - @span).limit(batch_size).keys()
  for key in expired { @by_key.remove(key) }
  expired.size
}
