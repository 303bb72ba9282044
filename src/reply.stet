// The lines that the broker sends. README.md describes them.
import server/listener
import ./feed { Feed, News, Notice }
import ./home { Home }
import ./market { EventNumber, Market }
import ./rejection { Rejection }
import ./search { Search }

pub fn ok() -> Text { "OK\n" }
pub fn signed_in(agent: Str) -> Text { "OK {agent}\n" }

// The event is the market's latest after an agent's change, or the search's mark after SEEN.
pub fn confirmed(event: EventNumber) -> Text { "OK {event}\n" }

pub fn error(reason: Rejection) -> Text { "ERR {reason.name} {reason.explanation}\n" }

pub fn failed_save(had_no_effect: Bool) -> Text {
  if had_no_effect {
    "ERR down the change wasn't saved\n"
  } else {
    "ERR unsure the change may or may not have been saved\n"
  }
}

// Returns none if the client has gone, or may be partway through a reply.
pub fn goodbye(reason: listener.EndReason) -> Text? {
  match reason {
    :full | :draining | :idle | :too_long => "BYE {reason.name}\n"
    :stopped(_) | :closed | :aborted => none
  }
}

// The broker has ended a subscription.
pub fn ended(reason: Rejection) -> Text { "ENDED {reason.name} {reason.explanation}\n" }

// Why a buyer is sent their whole list.
pub type ListKind =
  | asked             // They sent SUBSCRIBE or SHOW.
  | saved(key: Text)  // They sent SAVE.
  | old_mark          // They sent RESUME, and their mark is older than the history.
  | reset             // They fell further behind than the history.

pub fn whole_list(kind: ListKind, feed: Feed, market: Market) -> Text {
  homes = feed.homes(market)
  (event, count) = (feed.last_event, homes.size)
  var text = match kind {
    :asked => "OK {event} {count}\n"
    :saved(key) => "OK {event} {count} key={key}\n"
    :old_mark => "OK {event} {count} whole\n"
    :reset => "RESET {event} {count}\n"
  }

  for home in homes { text.add("HOME {describe(home, feed.search)}\n") }
  text
}

// This is empty if there's no news.
pub fn notice(told: Notice, search: Search) -> Text {
  if told.news.is_empty() { return "" }
  with_news("NOTICE {told.event} {told.news.size}\n", told.news, search)
}

// The reply to RESUME, with the news between a buyer's mark and this event.
pub fn resumed(event: EventNumber, news: [News], search: Search) -> Text {
  with_news("OK {event} {news.size} changes\n", news, search)
}

fn with_news(take text: Text, news: [News], search: Search) -> Text {
  for line in news { text.add("{news_line(line, search)}\n") }
  text
}

fn news_line(news: News, search: Search) -> Text {
  match news {
    :arrived(home) => "ARRIVED {describe(home, search)}"
    :repriced(home) => "REPRICED {describe(home, search)}"
    :resurfaced(home) => "RESURFACED {describe(home, search)}"
    :displaced(id, winner) => "DISPLACED {id} by={winner}"
    :sold(id) => "SOLD {id}"
    :withdrawn(id) => "WITHDRAWN {id}"
    :priced_out(id) => "PRICED-OUT {id}"
  }
}

// A home as its agent wrote it, with each distance that's one of the buyer's preferences.
fn describe(home: Home, search: Search) -> Text {
  var text = "{home.id} price={home.price} area={home.area} beds={home.beds} baths={home.baths}"
  text.add(" year={home.year} at={home.place.written()}")
  for preference in search.preferences {
    if preference.measure is :distance(place) {
      text.add(" distance({place.written()})={preference.measure.of_home(home)}")
    }
  }

  text + " address={home.address}"
}
