// The command line. The comment beside each option is its line in --help.
import cli
import net
import ./market { HistorySize }
import ./saved_searches { default_span_seconds }
import ./talk { Audience }

pub type ListSize = Int where 1 <= it <= 10_000
pub type Seconds = Int where it >= 1  // So nobody ends every search by taking 0 to mean no limit.

pub data Options is cli.Cli {
  listen: net.Address,  // where buyers connect
  agent_listen: net.Address?,  // where agents connect (the same port as buyers by default)
  data: cli.File?,  // the folder that holds the listings (data by default)
  max_list: ListSize = 5_000,  // the most homes that one buyer's list may have
  history: HistorySize = 10_000,  // how many events a buyer may fall behind without a reset
  max_saved: Size = 10_000,  // the most searches that may be saved
  keep_saved: Seconds = default_span_seconds,  // seconds that a search lasts after SAVE or SEEN
}

// Each port's audience and address, with the buyers' first.
pub fn Options.addresses(self) -> List<(Audience, net.Address)> {
  agents = @agent_listen else return [(:everyone, @listen)]
  [(:buyers, @listen), (:agents, agents)]
}
