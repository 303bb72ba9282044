// Answers a buyer's requests. Those about saved searches are in saving.stet.
part saving

import server/listener
import server/saved_state
import ./compose { is_fresh_list }
import ./feed { Feed }
import ./frontier { TooLong }
import ./market { database, EventNumber, Market }
import ./queues
import ./rejection { Rejection }
import ./reply { ListKind }
import ./saved_searches { SavedSearches }
import ./search { Search }
import ./search_key { KeyHash }
import ./subscription { Subscription }

pub type Buyer { subscription: Subscription? = none, max_list_size: Size }

pub fn Buyer.new(max_list_size: Size) -> Buyer { Buyer { max_list_size } }

pub fn Buyer.is_subscribed(self) -> Bool { @subscription is not none }

// Replaces any earlier subscription, unless this one is rejected.
pub fn Buyer.subscribe(edit self, edit connection: listener.Connection, search: Search) -> Text {
  claim if fails { identical(self, old self) }
  claim never uses saved_state.Database.change
  claim if succeeds {
    @subscription?.feed is some(feed)
      and feed.search == search
      and feed.max_size == @max_list_size
      and any state: Market { is_fresh_list(result, :asked, feed, state) }
  }

  (feed, text) = @new_list(edit connection, database.state(), search, :asked)
  @subscription = Subscription(feed, followed: none)
  text
}

fn Buyer.new_list(
  self,
  edit connection: listener.Connection,
  state: Market,
  search: Search,
  kind: ListKind,
) -> (Feed, Text) {
  claim if succeeds {
    is_fresh_list(result.1, kind, result.0, state)
      and result.0.search == search
      and result.0.max_size == @max_list_size
  }

  queues.compute(edit connection, :requests, () => {
    compose.fresh_list(state, search, @max_list_size, kind)
  }) catch TooLong(_) {
    fail Rejection.too_broad
  }
}

pub fn Buyer.unsubscribe(edit self) -> Text {
  if not @is_subscribed() { fail Rejection.not_subscribed }
  @subscription = none
  reply.ok()
}

pub fn Buyer.show(edit self, edit connection: listener.Connection) -> Text {
  // Or the list's homes might have been forgotten.
  claim before reply.whole_list(_, shown, source) { source.remembers(shown.last_event) }

  state = @catch_up(edit connection)
  edit current = @subscription else fail Rejection.not_subscribed
  current.note_named(current.feed.last_event)
  queues.compute(edit connection, :requests, () => reply.whole_list(:asked, current.feed, state))
}

// Sends any notices that the buyer is owed, and ends a subscription whose list has grown too long.
pub fn Buyer.catch_up(edit self, edit connection: listener.Connection) -> Frozen<Market> {
  claim if succeeds and @subscription?.feed is some(feed) { result.remembers(feed.last_event) }

  edit current = @subscription else return database.state()
  current.catch_up(edit connection) catch TooLong(_) {
    @subscription = none
    connection.send(reply.ended(:too_broad))
    database.state()
  }
}

// Returns the subscriber's next line, or none if they have to catch up first.
pub fn Buyer.wait_for_line(edit self, edit connection: listener.Connection) -> List<u8>? {
  edit current = @subscription else panic("only a subscriber waits for news")
  current.wait_in_lobby(edit connection)
}
