// AGENTS=NAME:TOKEN,… unbeaten --listen HOST:PORT [--agent-listen HOST:PORT] [--data DIR]
//   [--max-list N] [--history N] [--max-saved N] [--keep-saved SECONDS]
//
// A broker that tells home buyers about the listings that no other beats. README.md has its
// protocol.
import cli
import net
import system
import tasks
import server/listener
import server/saved_state
import ./lobby { Lobby }
import ./market { database, HistorySize }
import ./saved_searches { default_span_seconds }
import ./talk { Audience }
import ./tokens

type ListSize = Int where 1 <= it <= 10_000
type Seconds = Int where it >= 1

data Options is cli.Cli {
  listen: net.Address,  // where buyers connect
  agent_listen: net.Address?,  // where agents connect (the same port as buyers by default)
  data: cli.File?,  // the folder that holds the listings (data by default)
  max_list: ListSize = 5_000,  // the most homes that one buyer's list may have
  history: HistorySize = 10_000,  // how many events a buyer may fall behind without a reset
  max_saved: Size = 10_000,  // the most searches that may be saved
  keep_saved: Seconds = default_span_seconds,  // seconds that a search lasts after SAVE or SEEN
}

fn Options.addresses(self) -> List<(Audience, net.Address)> {
  agents = @agent_listen else return [(:everyone, @listen)]
  [(:buyers, @listen), (:agents, agents)]
}

// A start opens every port, then applies --keep-saved, and only then answers requests. So one that
// can't open a port changes nothing that's saved.
shared port Startup = Progress { add_port, port, finish, is_finished }

type Progress { ports: Map<Audience, Int> = Map(), is_over: Bool = false }

const progressed = tasks.Notify.new()

fn Progress.add_port(edit self, audience: Audience, port: Int) {
  @ports[audience] = port
  progressed.wake_all()
}

fn Progress.finish(edit self) {
  @is_over = true
  progressed.wake_all()
}

fn Progress.port(self, audience: Audience) -> Int? { @ports.get(audience) }
fn Progress.is_finished(self) -> Bool { @is_over }

fn serve_port(audience: Audience, address: net.Address, settings: talk.Settings) {
  has_listened = listener.serve(
    address.host,
    address.port,
    audience.listener_options(),
    port => Startup.add_port(audience, port),
    connection => {
      if not progressed.wait_until(() => Startup.is_finished()) { fail listener.EndReason.aborted }
      talk.handle_connection(edit connection, audience, settings)
    },
    talk.send_goodbye,
  )
  if not has_listened { tasks.quit(1) }
}

fn finish_start(options: Options) {
  addresses = options.addresses()
  var ports = List<Int>()
  for (audience, _) in addresses {
    _ = progressed.wait_until(() => Startup.port(audience) is not none)
    ports.push(Startup.port(audience) else return)  // A shutdown came first.
  }

  saved_searches.keep_for(Duration.from_seconds(options.keep_saved))
  Startup.finish()
  for i, (audience, address) in addresses {
    place = address.line_with_port(ports[i])
    Console.line(if audience is :agents { "agents on {place}" } else { "listening on {place}" })
  }
}

fn serve(options: Options, settings: talk.Settings) {
  with Startup = Progress {}, Lobby = lobby.Waiters.new() {
    tasks.cancel_when(
      () => {
        finish_start(options)
        lobby.follow_market()
      },
      () => _ = tasks.map(options.addresses(), ((audience, address)) => {
        serve_port(audience, address, settings)
      }),
    )
  }
}

// The exit code is 2 for a bad setting, 3 if the data is in use, 4 if it's damaged, and 1 for any
// other failure.
fn main() {
  system.private_file_modes()
  options = cli.read<Options>("unbeaten")
  settings = talk.Settings {
    tokens: tokens.from_env(),
    capacity: market.Capacity { history: options.history },
    max_list_size: options.max_list,
    max_saved: options.max_saved,
  }

  data: Path = options.data?.path() else "data"
  with saved_state.Store = database.open_in(data) {
    database.upkeep().run(() => serve(options, settings))
  }
}
