// Works out a buyer's list or notice, and writes it. Each function returns or edits the feed that
// goes with its text, and none waits, so each can run on a helper thread.
import ./feed { Feed, News, Notice, tells_news_since, tells_news_at }
import ./market { Market }
import ./reply { ListKind }
import ./saved_searches { SavedSearch }
import ./search { Search }

pub fn fresh_list(state: Market, search: Search, max_size: Size, kind: ListKind) -> (Feed, Text) {
  claim if succeeds {
    is_fresh_list(result.1, kind, result.0, state)
      and result.0.search == search
      and result.0.max_size == max_size
  }

  feed = Feed(state, search, max_size)
  text = reply.whole_list(kind, feed, state)
  (feed, text)
}

// Moves a feed on by one event, and writes the notice for it.
pub fn next_notice(edit feed: Feed, state: Market) -> Text {
  spec was = (old feed)
  spec is_in_step = state.is_valid() and was.is_right_for(state)
  claim if succeeds {
    feed.last_event == was.last_event + 1
      and feed.search == was.search
      and feed.max_size == was.max_size
      and if is_in_step {
        feed.is_right_for(state) and is_next_notice(result, was, state)
      }
  }

  notice = feed.next_notice(state)
  feed.advance(notice)
  reply.notice(notice, feed.search)
}

// The reply to RESUME.
pub fn resumed_list(state: Market, saved: SavedSearch, max_size: Size) -> (Feed, Text) {
  claim if succeeds {
    result.0.search == saved.search
      and result.0.max_size == max_size
      and result.0.last_event == state.last_event
      and result.0.is_right_for(state)
  }

  claim if succeeds and state.is_valid() {
    if state.remembers(saved.mark) {
      any news: List<News> {
        tells_news_since(news, state, saved.mark, saved.search)
          and result.1 == reply.resumed(state.last_event, news, saved.search)
      }
    } else {
      is_fresh_list(result.1, :old_mark, result.0, state)
    }
  }

  if not state.remembers(saved.mark) { return fresh_list(state, saved.search, max_size, :old_mark) }

  feed = Feed(state, saved.search, max_size)
  text = reply.resumed(feed.last_event, feed.news_since(state, saved.mark), feed.search)
  (feed, text)
}

// ## The claims' words

// The feed is right for the market's latest event, and the text is written from it.
pub spec fn is_fresh_list(text: Str, kind: ListKind, feed: Feed, state: Market) -> Bool {
  feed.last_event == state.last_event
    and feed.is_right_for(state)
    and text == reply.whole_list(kind, feed, state)
}

// The text is written from a notice that tells just what the feed's next event did to its list.
pub spec fn is_next_notice(text: Str, feed: Feed, state: Market) -> Bool {
  any told: Notice {
    told.event == feed.last_event + 1
      and tells_news_at(told.news, state, told.event, feed.search)
      and text == reply.notice(told, feed.search)
  }
}
