// Keeps a subscriber up to date. Each works out their own notices from the saved events, so a slow
// buyer holds up nobody else, and no buyer hears of a change before it's on disk.
import tasks
import server/listener
import ./compose { is_fresh_list, is_next_notice }
import ./feed { Feed }
import ./lobby
import ./market { database, EventNumber, Market }
import ./queues
import ./request { max_line_size }
import ./search_key { KeyHash }

pub type Subscription {
  pub readonly feed: Feed,
  pub readonly followed: KeyHash?,       // Its saved search, which may since have been deleted.
  pub readonly last_named: EventNumber,  // The latest event that its lines have named.
}

// The reply that starts a subscription names the feed's last event.
pub fn Subscription.new(take feed: Feed, followed: KeyHash?) -> Subscription {
  Subscription { last_named: feed.last_event, feed, followed }
}

// Records that a line to the buyer names this event, so that SEEN accepts it.
pub fn Subscription.note_named(edit self, event: EventNumber) {
  @last_named = max(@last_named, event)
}

// Returns the subscriber's next line, or none if they have to catch up first.
pub fn Subscription.wait_in_lobby(edit self, edit connection: listener.Connection) -> List<u8>? {
  seat = lobby.enter(@feed.lookout())
  line = connection.read_line_or(max_line_size, seat.key, () => seat.is_due())
  @feed.skip_to(seat.leave())
  line
}

// Sends the notices for all that has been saved so far. Returns a market that remembers the feed's
// last event, or fails with TooLong if the list outgrows its limit.
pub fn Subscription.catch_up(edit self, edit connection: listener.Connection) -> Frozen<Market> {
  claim if succeeds { result.remembers(@feed.last_event) }

  goal = database.state().last_event
  loop {
    state = database.state()
    if @feed.last_event >= goal and state.remembers(@feed.last_event) { return state }

    // All that's been sent is complete, so a shutdown can say goodbye here.
    connection.mark_idle()
    if listener.is_draining() { fail listener.EndReason.draining }

    text = @take_step(edit connection, state)
    if not text.is_empty() {
      connection.send(text)
      @note_named(@feed.last_event)
    }

    if not tasks.yield_now() { fail listener.EndReason.aborted }
  }
}

// Returns what to send for the next event. A buyer who is so far behind that the market has
// forgotten it gets a fresh list instead.
fn Subscription.take_step(edit self, edit connection: listener.Connection, state: Market) -> Text {
  spec was = (old @feed)

  // The subscription keeps its search and its limit, even through a reset.
  claim if succeeds {
    @feed.search == was.search and @feed.max_size == was.max_size
  }

  // The text is the notice for the next event, and the feed stays right.
  claim if succeeds and state.remembers(was.last_event) {
    @feed.last_event == was.last_event + 1
      and if state.is_valid() and was.is_right_for(state) {
        @feed.is_right_for(state) and is_next_notice(result, was, state)
      }
  }

  claim if succeeds and not state.remembers(was.last_event) {
    is_fresh_list(result, :reset, @feed, state)
  }

  if not state.remembers(@feed.last_event) {
    (fresh, text) = queues.compute(edit connection, :notices, () => {
      compose.fresh_list(state, @feed.search, @feed.max_size, :reset)
    })

    @feed = fresh
    return text
  }

  if @feed.is_next_quick(state) { return compose.next_notice(edit @feed, state) }

  (advanced, text) = queues.compute(edit connection, :notices, () => {
    var next = copy @feed
    written = compose.next_notice(edit next, state)
    (next, written)
  })

  @feed = advanced
  text
}
