// The searches that buyers have saved. They're stored with the market, but no write to them is an
// event.
import server/rules
import server/store
import ./market { database, EventNumber }
import ./rejection { Rejection }
import ./search { Search }
import ./search_key { KeyHash }

pub const default_span_seconds = 180 * 24 * 60 * 60

// Agents wait while a write runs, so each one clears away only this many expired searches.
const batch_size = 1_000

pub data SavedSearch {
  search: Search,
  mark: EventNumber,  // The last event that its buyer has seen.
  renewed: Moment,    // The time of its SAVE, or of its latest SEEN.
}

pub data SearchIndexes { renewed: store.Index<Moment> }

pub SearchIndexes is store.Indexes<KeyHash, SavedSearch> {
  fn add_keys(edit self, _key: KeyHash, saved: SavedSearch) { @renewed.add(saved.renewed) }
}

pub type SavedSearches {
  // How long a search lasts. It's saved so that a start with another span can tell what had
  // expired.
  pub readonly span: Duration = Duration.from_seconds(default_span_seconds),
  by_key: store.Table<KeyHash, SavedSearch, store.InMemory, SearchIndexes> = store.Table(),
}

pub SavedSearches is store.Tables

pub fn SavedSearches.new() -> SavedSearches { SavedSearches {} }

// Returns none for a search that has expired, whether or not it's been cleared away.
pub fn SavedSearches.get(self, key: KeyHash, now: Moment) -> SavedSearch? {
  claim result == @find(key, now)

  saved = try @by_key.get(key)
  if saved.renewed > now - @span { saved } else { none }
}

pub fn SavedSearches.add(
  edit self,
  key: KeyHash,
  search: Search,
  mark: EventNumber,
  max_count: Size,
  now: Moment,
) {
  claim if fails { identical(self, old self) }
  claim if succeeds {
    @by_key.row(key) == SavedSearch { search, mark, renewed: now }
  }

  // None is dropped to make room, or replaced.
  claim @span == old @span and @keeps_unexpired(old self, now)

  if @by_key.has(key) { panic("random keys don't repeat") }
  live_count = @by_key.all_by(it => it.renewed).after(now - @span).count()
  if live_count >= max_count { fail Rejection.too_many }
  _ = @clear_expired(now)
  @by_key.insert(key, SavedSearch { search, mark, renewed: now })
}

// Returns the mark. `last_named` is the latest event that the buyer can have seen.
pub fn SavedSearches.mark_seen(
  edit self,
  key: KeyHash,
  event: EventNumber,
  last_named: EventNumber,
  now: Moment,
) -> EventNumber {
  claim succeeds == ((old self).find(key, now) is not none and event <= last_named)
  claim if fails { identical(self, old self) }
  claim @differs_only_at(old self, key)
  claim if succeeds and (old self).find(key, now) is some(was) {
    result == max(was.mark, event)
      and @by_key.row(key) == SavedSearch { search: was.search, mark: result, renewed: now }
  }

  saved = @get(key, now) else fail Rejection.not_saved
  if event > last_named { fail Rejection.bad_event }
  mark = max(saved.mark, event)
  @by_key.put(key, SavedSearch { ..saved, mark, renewed: now })
  mark
}

pub fn SavedSearches.remove(edit self, key: KeyHash, now: Moment) {
  claim succeeds == ((old self).find(key, now) is not none)
  claim if fails { identical(self, old self) } else { @by_key.row(key) is none }
  claim @differs_only_at(old self, key)

  if @get(key, now) is none { fail Rejection.bad_key }
  @by_key.remove(key)
}

// The span only changes once all that expired under the old one is gone, or a longer span would
// bring it back. That may take several calls.
pub fn SavedSearches.move_to_span(edit self, span: Duration, now: Moment) {
  claim @keeps_unexpired(old self, now)

  if @clear_expired(now) == 0 { @span = span }
}

// Removes a batch of expired searches, and returns how many.
fn SavedSearches.clear_expired(edit self, now: Moment) -> Size {
  claim @span == old @span and @keeps_unexpired(old self, now)

  expired = @by_key.all_by(it => it.renewed).through(now - @span).limit(batch_size).keys()
  for key in expired { @by_key.remove(key) }
  expired.size
}

// The store checks this after every write.
pub fn SavedSearches.only_moves_marks_forward(self, before: SavedSearches) -> Bool {
  @by_key.all_changes(before.by_key, (_, was, now) => match (was, now) {
    (some(old_row), some(row)) => row.search == old_row.search and row.mark >= old_row.mark
    (none, _) | (_, none) => true
  })
}

// ## Writing to the store

// Returns once the edit is on disk. It's given only the searches, so it can't touch a listing.
pub fn write<R: Copy + Owned>(
  make_edit: pure fn(edit SavedSearches, Moment) -> R fails Rejection,
) -> R {
  database.change(rules.no_caller(), (state, tx) => make_edit(edit state.searches, tx.now))
}

// Sets how long a search lasts, which applies to those that are already saved too.
pub fn keep_for(span: Duration) {
  while database.state().searches.span != span {
    write((searches, now) => searches.move_to_span(span, now))
  }
}

// ## The claims' words

spec fn SavedSearches.find(self, key: KeyHash, now: Moment) -> SavedSearch? {
  if @by_key.row(key) is some(saved) and now - @span < saved.renewed { saved } else { none }
}

spec fn SavedSearches.keeps_unexpired(self, before: SavedSearches, now: Moment) -> Bool {
  every key: KeyHash {
    if before.find(key, now) is some(saved) { @by_key.row(key) == saved }
  }
}

spec fn SavedSearches.differs_only_at(self, before: SavedSearches, key: KeyHash) -> Bool {
  @span == before.span and @by_key.differs_only_at(before.by_key, key)
}
