// AGENTS=NAME:TOKEN,… unbeaten --listen HOST:PORT [--data DIR] [--max-list N] [--history N]
//
// A broker that tells home buyers about the listings that no other beats. README.md has its
// protocol.
import cli
import net
import system
import tasks
import server/config
import server/listener
import server/saved_state
import ./market { database, HistorySize }
import ./talk

type ListSize = Int where 1 <= it <= 10_000

data Options is cli.Cli {
  listen: net.Address,            // where agents and buyers connect
  data: cli.File?,                // the folder that holds the listings (data by default)
  max_list: ListSize = 5_000,     // the most homes that one buyer's list may have
  history: HistorySize = 10_000,  // how many events a buyer may fall behind without a reset
}

fn serve(address: net.Address, settings: talk.Settings) {
  has_listened = listener.serve(
    address.host,
    address.port,
    talk.options,
    port => Console.line("listening on {address.line_with_port(port)}"),
    connection => talk.handle_connection(edit connection, settings),
    talk.send_goodbye,
  )
  if not has_listened { tasks.quit(1) }
}

// The exit code is 2 for a bad setting, 3 if the data is in use, 4 if it's damaged, and 1 for any
// other failure.
fn main() {
  system.private_file_modes()
  options = cli.read<Options>("unbeaten")
  settings = talk.Settings {
    tokens: config.tokens_from_env("AGENTS"),
    market_limits: market.Limits { history: options.history },
    max_list_size: options.max_list,
  }

  data: Path = options.data?.path() else "data"
  with saved_state.Store = database.open_in(data) {
    database.upkeep().run(() => serve(options.listen, settings))
  }
}
