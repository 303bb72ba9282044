// AGENTS=NAME:TOKEN,… unbeaten --listen HOST:PORT [--data DIR]
//
// A broker that tells home buyers about the listings that no other beats. README.md has its
// protocol.
import cli
import net
import system
import tasks
import server/config
import server/listener
import server/saved_state
import ./market { database }
import ./talk

data Options is cli.Cli {
  listen: net.Address,  // where agents and buyers connect
  data: cli.File?,      // the folder that holds the listings (data by default)
}

fn serve(address: net.Address, tokens: config.Tokens) {
  has_listened = listener.serve(
    address.host,
    address.port,
    talk.options,
    port => Console.line("listening on {address.line_with_port(port)}"),
    connection => talk.handle_connection(edit connection, tokens),
    talk.send_goodbye,
  )
  if not has_listened { tasks.quit(1) }
}

// The exit code is 2 for a bad setting, 3 if the data is in use, 4 if it's damaged, and 1 for any
// other failure.
fn main() {
  system.private_file_modes()
  options = cli.read<Options>("unbeaten")
  tokens = config.tokens_from_env("AGENTS")
  data: Path = options.data?.path() else "data"
  with saved_state.Store = database.open_in(data) {
    database.upkeep().run(() => serve(options.listen, tokens))
  }
}
