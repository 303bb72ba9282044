// A buyer's side of a connection. Each works out its own notices from the saved events, so a slow
// buyer holds up nobody else, and no buyer hears of a change before it's on disk.
part saving

import tasks
import server/listener
import server/saved_state
import ./compose { is_fresh_list, is_next_notice }
import ./feed { Feed }
import ./frontier { TooLong }
import ./queues
import ./lobby
import ./market { database, EventNumber, Market }
import ./rejection { Rejection }
import ./reply { ListKind }
import ./request { max_line_size }
import ./saved_searches { SavedSearches }
import ./search { Search }
import ./search_key { KeyHash }

pub type Buyer {
  feed: Feed? = none,
  followed: KeyHash? = none,  // The subscription's saved search, which may since have been deleted.
  last_named: EventNumber = 0,  // The latest event that the subscription's lines have named.
  max_list_size: Size,
}

pub fn Buyer.new(max_list_size: Size) -> Buyer { Buyer { max_list_size } }

// The last event that the buyer is up to date with, or none if they aren't subscribed.
pub fn Buyer.last_event(self) -> Int? { @feed?.last_event }

// Replaces any earlier subscription, unless this one is rejected.
pub fn Buyer.subscribe(edit self, edit connection: listener.Connection, search: Search) -> Text {
  claim if fails { identical(self, old self) }
  claim never uses saved_state.Database.change
  claim if succeeds {
    @feed is some(feed)
      and feed.search == search
      and feed.max_size == @max_list_size
      and any state: Market { is_fresh_list(result, :asked, feed, state) }
  }

  state = database.state()
  (feed, text) = @new_list(edit connection, :requests, state, search, :asked) catch TooLong(_) {
    fail Rejection.too_broad
  }

  @start(feed, followed: none)
  text
}

fn Buyer.start(edit self, take feed: Feed, followed: KeyHash?) {
  @last_named = feed.last_event
  @feed = feed
  @followed = followed
}

fn Buyer.stop(edit self) { self = Buyer(@max_list_size) }

pub fn Buyer.unsubscribe(edit self) -> Text {
  if @feed is none { fail Rejection.not_subscribed }
  @stop()
  reply.ok()
}

pub fn Buyer.show(edit self, edit connection: listener.Connection) -> Text {
  // Or the list's homes might have been forgotten.
  claim before reply.whole_list(_, shown, source) { source.remembers(shown.last_event) }

  state = @catch_up(edit connection)
  feed = @feed else fail Rejection.not_subscribed
  @last_named = feed.last_event
  queues.compute(edit connection, :requests, () => reply.whole_list(:asked, feed, state))
}

// Returns the subscriber's next line, or none if they have to catch up first.
pub fn Buyer.wait_in_lobby(edit self, edit connection: listener.Connection) -> List<u8>? {
  edit feed = @feed else panic("only a subscriber waits for news")
  seat = lobby.enter(feed.lookout())
  line = connection.read_line_or(max_line_size, seat.key, () => seat.is_due())
  feed.skip_to(seat.leave())
  line
}

// Sends the notices for all that has been saved so far. Returns a market that remembers the
// buyer's last event.
pub fn Buyer.catch_up(edit self, edit connection: listener.Connection) -> Frozen<Market> {
  claim if succeeds and @feed is some(feed) { result.remembers(feed.last_event) }

  goal = database.state().last_event
  loop {
    state = database.state()
    last_event = @last_event() else return state
    if last_event >= goal and state.remembers(last_event) { return state }

    // All that's been sent is complete, so a shutdown can say goodbye here.
    connection.mark_idle()
    if listener.is_draining() { fail listener.EndReason.draining }

    text = @take_step(edit connection, state) catch TooLong(_) {
      @stop()
      reply.ended(:too_broad)
    }

    if not text.is_empty() {
      connection.send(text)
      if @feed is some(feed) { @last_named = max(@last_named, feed.last_event) }
    }

    if not tasks.yield_now() { fail listener.EndReason.aborted }
  }
}

// Returns what to send for the next event. A buyer who is so far behind that the market has
// forgotten it gets a fresh list instead.
fn Buyer.take_step(edit self, edit connection: listener.Connection, state: Market) -> Text {
  // The subscription keeps its search, even through a reset, and stays right.
  claim if succeeds and old @feed is some(was) {
    @feed is some(now)
      and now.search == was.search
      and if state.remembers(was.last_event) {
        now.last_event == was.last_event + 1
          and now.max_size == was.max_size
          and if state.is_valid() and was.is_right_for(state) { now.is_right_for(state) }
      } else {
        now.max_size == @max_list_size and is_fresh_list(result, :reset, now, state)
      }
  }

  // The text is the notice for the next event.
  claim if succeeds and old @feed is some(was) and state.remembers(was.last_event) {
    if state.is_valid() and was.is_right_for(state) { is_next_notice(result, was, state) }
  }

  edit feed = @feed else panic("only a subscriber takes steps")
  if not state.remembers(feed.last_event) {
    (fresh, text) = @new_list(edit connection, :notices, state, copy feed.search, :reset)
    @feed = fresh
    return text
  }

  if feed.is_next_quick(state) { return compose.next_notice(edit feed, state) }

  (advanced, text) = queues.compute(edit connection, :notices, () => {
    var next = copy feed
    written = compose.next_notice(edit next, state)
    (next, written)
  })

  feed = advanced
  text
}

fn Buyer.new_list(
  self,
  edit connection: listener.Connection,
  queue: queues.Queue,
  state: Market,
  search: Search,
  kind: ListKind,
) -> (Feed, Text) {
  claim if succeeds {
    is_fresh_list(result.1, kind, result.0, state)
      and result.0.search == search
      and result.0.max_size == @max_list_size
  }

  queues.compute(
    edit connection,
    queue,
    () => compose.fresh_list(state, search, @max_list_size, kind),
  )
}
