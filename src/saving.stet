// A buyer's requests about saved searches.
part of buyer

// Subscribes, but only once the search is on disk.
pub fn Buyer.save(
  edit self,
  edit connection: listener.Connection,
  search: Search,
  max_saved: Size,
) -> Text {
  claim if fails { identical(self, old self) } else { saved_searches.write returned _ }
  claim SavedSearches.mark_seen never called and SavedSearches.remove never called
  claim never uses saved_state.Database.change except [saved_searches.write]

  key_text = search_key.random_key()
  (feed, text) = @new_list(edit connection, database.state(), search, :saved(key_text))
  key = search_key.hash(key_text)
  write_in_turn(
    edit connection,
    (searches, now) => searches.add(key, search, feed.last_event, max_saved, now),
  )
  @subscription = Subscription(feed, followed: key)
  text
}

pub fn Buyer.resume(edit self, edit connection: listener.Connection, key: KeyHash) -> Text {
  claim if fails { identical(self, old self) } else { @subscription?.followed == key }
  claim before compose.resumed_list(_, resumed, _) {
    SavedSearches.get(_, key, _) returned some(resumed)
  }

  claim saved_searches.write never called

  state = database.state()
  saved = state.searches.get(key, Clock.now()) else fail Rejection.bad_key
  (feed, text) = queues.compute(edit connection, :requests, () => {
    compose.resumed_list(state, saved, @max_list_size)
  }) catch TooLong(_) {
    fail Rejection.too_broad
  }

  @subscription = Subscription(feed, followed: key)
  text
}

pub fn Buyer.mark_seen(
  edit self,
  edit connection: listener.Connection,
  event: EventNumber,
) -> Text {
  claim before SavedSearches.mark_seen(_, moved, _, _, _) { (old @subscription)?.followed == moved }
  claim SavedSearches.add never called and SavedSearches.remove never called
  claim if succeeds { saved_searches.write returned _ }

  edit current = @subscription else fail Rejection.not_saved
  key = current.followed else fail Rejection.not_saved
  mark = write_in_turn(
    edit connection,
    (searches, now) => searches.mark_seen(key, event, current.last_named, now),
  )

  // The reply names the mark, which another connection may have moved further.
  current.note_named(mark)
  reply.confirmed(mark)
}

pub fn forget(edit connection: listener.Connection, key: KeyHash) -> Text {
  claim before SavedSearches.remove(_, removed, _) { removed == key }
  claim SavedSearches.add never called and SavedSearches.mark_seen never called
  claim if succeeds { saved_searches.write returned _ }

  write_in_turn(edit connection, (searches, now) => searches.remove(key, now))
  reply.ok()
}

fn write_in_turn<R: Copy + Owned>(
  edit connection: listener.Connection,
  make_edit: pure fn(edit SavedSearches, Moment) -> R fails Rejection,
) -> R {
  claim if succeeds { saved_searches.write returned _ }

  queues.run_in_turn(edit connection, :saves, () => saved_searches.write(make_edit))
}
