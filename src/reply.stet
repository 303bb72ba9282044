// The lines that the broker sends. README.md describes them.
import ./feed { Feed, News, Notice }
import ./home { Home }
import ./market { EventNumber, Market }
import ./rejection { Rejection }
import ./search { Search }

pub fn error(reason: Rejection) -> Text { "ERR {reason.name} {reason.explanation}\n" }

// The broker has ended a subscription.
pub fn ended(reason: Rejection) -> Text { "ENDED {reason.name} {reason.explanation}\n" }

// A buyer's whole list, under a line that begins with `word` and ends with `suffix`.
pub fn whole_list(word: Str, feed: Feed, market: Market, suffix: Str = "") -> Text {
  homes = feed.homes(market)
  var text = "{word} {feed.last_event} {homes.size}{suffix}\n"
  for home in homes { text.add("HOME {describe(home, feed.search)}\n") }
  text
}

// This is empty if there's no news.
pub fn notice(told: Notice, search: Search) -> Text {
  if told.news.is_empty() { return "" }
  with_news("NOTICE {told.event} {told.news.size}\n", told.news, search)
}

// What has changed between a buyer's mark and this event.
pub fn changes(event: EventNumber, news: [News], search: Search) -> Text {
  with_news("OK {event} {news.size} changes\n", news, search)
}

fn with_news(take text: Text, news: [News], search: Search) -> Text {
  for line in news { text.add("{news_line(line, search)}\n") }
  text
}

fn news_line(news: News, search: Search) -> Text {
  match news {
    :arrived(home) => "ARRIVED {describe(home, search)}"
    :repriced(home) => "REPRICED {describe(home, search)}"
    :resurfaced(home) => "RESURFACED {describe(home, search)}"
    :displaced(id, winner) => "DISPLACED {id} by={winner}"
    :sold(id) => "SOLD {id}"
    :withdrawn(id) => "WITHDRAWN {id}"
    :priced_out(id) => "PRICED-OUT {id}"
  }
}

// A home as its agent wrote it, with each distance that's one of the buyer's preferences.
fn describe(home: Home, search: Search) -> Text {
  var text = "{home.id} price={home.price} area={home.area} beds={home.beds} baths={home.baths}"
  text.add(" year={home.year} at={home.place.written()}")
  for preference in search.preferences {
    if preference.measure is :distance(place) {
      text.add(" distance({place.written()})={preference.measure.of_home(home)}")
    }
  }

  text + " address={home.address}"
}
