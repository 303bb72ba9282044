// AGENTS=NAME:TOKEN,… unbeaten --listen HOST:PORT [--agent-listen HOST:PORT] [--data DIR]
//   [--max-list N] [--history N] [--max-saved N] [--keep-saved SECONDS]
//
// A broker that tells home buyers about the listings that no other beats. README.md has its
// protocol.
import cli
import net
import system
import tasks
import server/listener
import server/saved_state
import ./buyer
import ./lobby { Lobby }
import ./market { database, HistorySize }
import ./saved_searches { default_span_seconds }
import ./talk { Audience }
import ./tokens

type ListSize = Int where 1 <= it <= 10_000
type Seconds = Int where it >= 1

data Options is cli.Cli {
  listen: net.Address,  // where buyers connect
  agent_listen: net.Address?,  // where agents connect (the same port as buyers by default)
  data: cli.File?,  // the folder that holds the listings (data by default)
  max_list: ListSize = 5_000,  // the most homes that one buyer's list may have
  history: HistorySize = 10_000,  // how many events a buyer may fall behind without a reset
  max_saved: Size = 10_000,  // the most searches that may be saved
  keep_saved: Seconds = default_span_seconds,  // seconds that a search lasts after SAVE or SEEN
}

fn serve_port(
  address: net.Address,
  audience: Audience,
  settings: talk.Settings,
  on_open: concurrent fn(Int),
) {
  has_listened = listener.serve(
    address.host,
    address.port,
    audience.listener_options(),
    on_open,
    connection => talk.handle_connection(edit connection, audience, settings),
    talk.send_goodbye,
  )
  if not has_listened { tasks.quit(1) }
}

fn serve_together(address: net.Address, settings: talk.Settings) {
  serve_port(address, :everyone, settings, port => say_listening(address, port))
}

shared port OpenPorts = PortNumbers { add }

type PortNumbers { buyers: Int? = none, agents: Int? = none }

// Returns the buyers' port and the agents', once both are open.
fn PortNumbers.add(edit self, audience: Audience, port: Int) -> (Int, Int)? {
  if audience is :agents { @agents = port } else { @buyers = port }
  (try @buyers, try @agents)
}

fn serve_apart(buyers: net.Address, agents: net.Address, settings: talk.Settings) {
  with OpenPorts = PortNumbers {} {
    _ = tasks.map([(buyers, Audience.buyers), (agents, Audience.agents)], ((address, audience)) => {
      serve_port(address, audience, settings, port => {
        (buyer_port, agent_port) = OpenPorts.add(audience, port) else return
        say_listening(buyers, buyer_port)
        Console.line("agents on {agents.line_with_port(agent_port)}")
      })
    })
  }
}

fn serve(options: Options, settings: talk.Settings) {
  match options.agent_listen {
    none => serve_together(options.listen, settings)
    some(agents) => serve_apart(options.listen, agents, settings)
  }
}

fn say_listening(address: net.Address, port: Int) {
  Console.line("listening on {address.line_with_port(port)}")
}

fn keep_searches_for(span: Duration) {
  while database.state().searches.span != span {
    buyer.change_searches((searches, now) => searches.move_to_span(span, now))
  }
}

// The exit code is 2 for a bad setting, 3 if the data is in use, 4 if it's damaged, and 1 for any
// other failure.
fn main() {
  system.private_file_modes()
  options = cli.read<Options>("unbeaten")
  settings = talk.Settings {
    tokens: tokens.from_env(),
    market_limits: market.Limits { history: options.history },
    max_list_size: options.max_list,
    max_saved: options.max_saved,
  }

  data: Path = options.data?.path() else "data"
  with saved_state.Store = database.open_in(data) {
    database.upkeep().run(() => {
      keep_searches_for(Duration.from_seconds(options.keep_saved))
      with Lobby = lobby.Waiters.new() {
        tasks.cancel_when(() => serve(options, settings), lobby.follow_market)
      }
    })
  }
}
