// A buyer's side of a connection. Each connection follows the saved events by itself, so a slow
// buyer holds up nobody else, and no buyer hears of a change before it's on disk.
import tasks
import server/listener
import ./feed { Feed }
import ./frontier { TooLong }
import ./helpers
import ./market { database, Market }
import ./rejection { Rejection }
import ./reply
import ./search { Search }

pub type Buyer { feed: Feed? = none, max_list_size: Size }

pub fn Buyer.new(max_list_size: Size) -> Buyer { Buyer { max_list_size } }

// The last event that the buyer is up to date with, or none if they aren't subscribed.
pub fn Buyer.last_event(self) -> Int? { @feed?.last_event }

// Replaces any earlier subscription, unless this one is rejected.
pub fn Buyer.subscribe(edit self, edit connection: listener.Connection, search: Search) -> Text {
  @start_feed(edit connection, search, "OK") catch TooLong(_) { fail Rejection.too_broad }
}

pub fn Buyer.unsubscribe(edit self) -> Text {
  if @feed.take() is none { fail Rejection.not_subscribed }
  "OK\n"
}

pub fn Buyer.show(edit self, edit connection: listener.Connection) -> Text {
  state = @catch_up(edit connection)
  feed = @feed else fail Rejection.not_subscribed
  helpers.run(edit connection, () => reply.whole_list("OK", feed, state))
}

// Sends the notices for all that has been saved so far. Returns a market that remembers the
// buyer's last event.
pub fn Buyer.catch_up(edit self, edit connection: listener.Connection) -> Frozen<Market> {
  goal = database.state().last_event
  loop {
    state = database.state()
    last_event = @last_event() else return state
    if last_event >= goal and state.remembers(last_event) { return state }

    text = @take_step(edit connection, state) catch TooLong(_) {
      @feed = none
      reply.ended(:too_broad)
    }

    if not text.is_empty() { connection.send(text) }
    if not tasks.yield_now() { fail listener.EndReason.aborted }
  }
}

// Returns what to send for the next event. A buyer who is so far behind that the market has
// forgotten it gets a fresh list instead.
fn Buyer.take_step(edit self, edit connection: listener.Connection, state: Market) -> Text {
  edit feed = @feed else panic("only a subscriber takes steps")
  if not state.remembers(feed.last_event) {
    return @start_feed(edit connection, copy feed.search, "RESET")
  }

  notice = if feed.may_need_scan(state) {
    helpers.run(edit connection, () => feed.next_notice(state))
  } else {
    feed.next_notice(state)
  }

  feed.advance(notice)
  reply.notice(notice, feed.search)
}

fn Buyer.start_feed(
  edit self,
  edit connection: listener.Connection,
  search: Search,
  word: Str,
) -> Text {
  state = database.state()
  (feed, text) = helpers.run(edit connection, () => {
    fresh = Feed(state, search, @max_list_size)
    (fresh, reply.whole_list(word, fresh, state))
  })

  @feed = feed
  text
}
