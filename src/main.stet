// AGENTS=NAME:TOKEN,… unbeaten --listen HOST:PORT [--agent-listen HOST:PORT] [--data DIR]
//   [--max-list N] [--history N] [--max-saved N] [--keep-saved SECONDS]
//
// A broker that tells home buyers about the listings that no other beats. README.md has its
// protocol.
import cli
import net
import system
import tasks
import server/listener
import server/saved_state
import ./lobby { Lobby }
import ./market { database }
import ./options { Options }
import ./startup { Startup }
import ./talk { Audience }
import ./tokens

// The exit code is 2 for a bad setting, 3 if the data is in use, 4 if it's damaged, and 1 for any
// other failure.
fn main() {
  system.private_file_modes()
  options = cli.read<Options>("unbeaten")
  settings = talk.Settings {
    tokens: tokens.from_env(),
    capacity: market.Capacity { history: options.history },
    max_list_size: options.max_list,
    max_saved: options.max_saved,
  }

  data: Path = options.data?.path() else "data"
  with saved_state.Store = database.open_in(data) {
    database.upkeep().run(() => serve(options, settings))
  }
}

// Whichever of these two ends first cancels the other. So a start that fails closes the ports, and
// a shutdown, which ends the ports' tasks, stops the work beside them.
fn serve(options: Options, settings: talk.Settings) {
  with Startup = startup.Progress.new(), Lobby = lobby.Waiters.new() {
    tasks.cancel_when(() => work_beside_ports(options), () => serve_ports(options, settings))
  }
}

// Nobody can subscribe until the start has finished, so the lobby has nothing to do before that.
// It then runs until it's canceled. If this returned any sooner, the ports would close.
fn work_beside_ports(options: Options) {
  startup.finish(options)
  lobby.follow_market()
}

fn serve_ports(options: Options, settings: talk.Settings) {
  _ = tasks.map(options.addresses(), ((audience, address)) => {
    serve_port(audience, address, settings)
  })
}

fn serve_port(audience: Audience, address: net.Address, settings: talk.Settings) {
  has_listened = listener.serve(
    address.host,
    address.port,
    audience.listener_options(),
    port => startup.report_open(audience, port),
    connection => {
      if not startup.wait_until_ready() { fail listener.EndReason.aborted }
      talk.handle_connection(edit connection, audience, settings)
    },
    talk.send_goodbye,
  )
  if not has_listened { tasks.quit(1) }
}
