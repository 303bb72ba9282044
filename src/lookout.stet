// A small stand-in for a feed, which can tell that most events leave its list as it is.
part of feed

// Lookouts are kept in shared memory, and the store refuses agents' changes once that's nearly
// full. So each has to stay well under the memory that talk.stet allows for a connection.
const max_sample_size = 256

pub type Lookout {
  search: Search,
  pub readonly last_event: EventNumber,
  sample: List<Entry>,  // The feed's list, or part of a long one.
  rivals: ProofOnly<List<Entry>>,
}

// The feed's list is still right just after the lookout's last event.
pub spec fn Lookout.vouches_for(self, feed: Feed, market: Market) -> Bool {
  opaque

  identical(@search, feed.search)
    and (every entry in @sample { feed.entries.has(entry) })
    and Feed { ..feed, last_event: @last_event, rivals: @rivals }.is_right_for(market)
}

pub fn Feed.lookout(self) -> Lookout {
  claim result.last_event == @last_event and result.sample.size <= max_sample_size
  claim every market: Market {
    if @is_right_for(market) { result.vouches_for(self, market) }
  }

  // Neighbors tend to beat the same homes, so the sample is spread over the list.
  size = min(@entries.size, max_sample_size)
  sample = List.filled_by(size, i => @entries[i * @entries.size / size])
  Lookout { search: @search, last_event: @last_event, sample, rivals: @rivals }
}

// Moves past the next event if that's sure to leave the list as it is, and returns whether it did.
pub fn Lookout.skip_if_quiet(edit self, record: EventRecord) -> Bool {
  require record.event == @last_event + 1

  spec was = (old self)
  claim if result { @last_event == record.event } else { identical(self, was) }

  // The buyer misses no line.
  claim every feed: Feed {
    every market: Market {
      if result and market.is_valid() and market.had(record) and was.vouches_for(feed, market) {
        @vouches_for(feed, market) and tells_news_at([], market, record.event, feed.search)
      }
    }
  }

  gone = entry_gone(record, @search)
  come = entry_come(record, @search)
  if @may_be_unbeaten(gone) or @may_be_unbeaten(come) { return false }
  @last_event = record.event
  @rivals = proof_only(rivals_after(@rivals, gone, come))
  prove every feed: Feed {
    every market: Market {
      if market.is_valid() and market.had(record) and was.vouches_for(feed, market) {
        @vouches_for(feed, market) and tells_news_at([], market, record.event, feed.search)
      }
    }
  } by {
    quiet_event_is_no_news(was, self, gone, come, feed, market)
  }

  true
}

fn Lookout.may_be_unbeaten(self, entry: Entry?) -> Bool {
  entry is some(contender) and not contender.is_beaten_in(@sample)
}

// Moves past the events that the feed's lookout has skipped.
pub fn Feed.skip_to(edit self, lookout: Lookout) {
  claim @last_event == lookout.last_event and @search == old @search and @max_size == old @max_size
  claim every market: Market {
    if lookout.vouches_for(old self, market) { @is_right_for(market) }
  }

  @last_event = lookout.last_event
  @rivals = lookout.rivals
}
