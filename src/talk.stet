// Handles one connection. A request that saves anything gets its reply only once it's on disk.
import error
import net
import server/auth_throttle
import server/config
import server/listener
import server/rules
import server/saved_state
import ./buyer { Buyer }
import ./market { Change, database, EventNumber }
import ./rejection { Rejection }
import ./reply
import ./request { max_line_size, Request }
import ./saved_searches { SavedSearches }
import ./tokens

const min_agent_connections = 64

const options: listener.Options = listener.Options {
  idle_timeout: 10m,
  read_timeout: 30s,
  request_read_timeout: 30s,
  shutdown_timeout: 4s,
  files_per_connection: 0,
  memory_per_connection: 64 << 10,  // That leaves room for a list of about 1,000 homes.
}

// Who a port is for.
pub type Audience = everyone | agents | buyers

fn Audience.may_ask(self, asked: Request) -> Bool {
  match asked {
    :sign_in(_) | :change(_) => self is :everyone | :agents
    :subscribe(_) | :show | :unsubscribe => self is :everyone | :buyers
    :save(_) | :resume(_) | :seen(_) | :forget(_) => self is :everyone | :buyers
  }
}

pub fn Audience.listener_options(self) -> listener.Options {
  if self is not :agents { return options }
  listener.Options {
    ..options,
    // The buyers' listener gets the connections that this leaves.
    max_connections: max(min_agent_connections, options.effective_max_connections() / 8),
    // Buyers can keep the core busy, which is no reason to hold an agent back or turn them away.
    queues_new_callers: false,
    accept_queue_timeout: forever,
  }
}

pub data Settings {
  tokens: config.Tokens,
  capacity: market.Capacity,
  max_list_size: Size,
  max_saved: Size,
}

// What the broker knows about the client on a connection.
type Session { agent: Text? = none, buyer: Buyer }

pub fn handle_connection(
  edit connection: listener.Connection,
  audience: Audience,
  settings: Settings,
) {
  // A listing is only changed in the name of the agent whose token this connection gave last.
  claim before save_change(agent: name) { last agent_with_token returned name }
  claim never uses saved_state.Database.change except [save_change, saved_searches.write]

  // Nothing that's sent to the buyers' port has a token checked, or changes a listing.
  claim if audience is :buyers {
    auth_throttle.verify_token_text never called
      and save_change never called
      and market.Market.apply never called
  }

  // Only the broker's own setting says how long searches last.
  claim SavedSearches.move_to_span never called

  var session = Session { buyer: Buyer(settings.max_list_size) }
  loop {
    invariant if session.agent is some(name) { last agent_with_token returned name }

    _ = session.buyer.catch_up(edit connection)
    line = read_line_or_news(edit connection, edit session.buyer) else continue
    if line.trim().is_empty() { continue }

    answer = session.respond(request.parse(line), edit connection, audience, settings) catch e {
      match e {
        Rejection(reason) if reason.closes_connection() =>
          return connection.send(reply.error(reason))
        Rejection(reason) => reply.error(reason)
        error.Error(failure) => return connection.send(report_failed_save(failure))
        listener.EndReason(reason) => fail reason
      }
    }

    connection.send(answer)
    connection.flush()  // Or it would be held back while later requests wait for the disk.
  }
}

// Returns none if the client is a subscriber, and has to catch up first.
fn read_line_or_news(edit connection: listener.Connection, edit buyer: Buyer) -> List<u8>? {
  connection.mark_idle()  // A shutdown doesn't wait for a connection that is between requests.
  if not buyer.is_subscribed() {
    connection.idle_timeout = options.idle_timeout
    return connection.read_line(max_line_size)
  }

  // A subscriber may only listen. TCP keepalive drops a dead one.
  connection.idle_timeout = forever
  buyer.wait_for_line(edit connection)
}

fn Session.respond(
  edit self,
  asked: Request,
  edit connection: listener.Connection,
  audience: Audience,
  settings: Settings,
) -> Text {
  if not audience.may_ask(asked) { fail Rejection.wrong_port }
  match asked {
    :sign_in(token) => {
      name = agent_with_token(token, connection.socket, settings.tokens)
      @agent = name
      reply.signed_in(name)
    }
    :change(change) => {
      agent = @agent else fail Rejection.not_agent
      reply.confirmed(save_change(agent, change, settings.capacity))
    }
    :subscribe(search) => @buyer.subscribe(edit connection, search)
    :show => @buyer.show(edit connection)
    :unsubscribe => @buyer.unsubscribe()
    :save(search) => @buyer.save(edit connection, search, settings.max_saved)
    :resume(key) => @buyer.resume(edit connection, key)
    :seen(event) => @buyer.mark_seen(edit connection, event)
    :forget(key) => buyer.forget(edit connection, key)
  }
}

// Returns the market's last event, once the change is on disk.
fn save_change(agent: Str, change: Change, capacity: market.Capacity) -> EventNumber {
  claim before market.Market.apply(_, name, made, _) { name == agent and made == change }

  database.change(rules.no_caller(), (state, _) => {
    state.apply(agent, change, capacity)
    state.last_event
  })
}

fn agent_with_token(token: Str, socket: net.Conn, known: config.Tokens) -> Text {
  // Nobody signs in unless the library has found that this token is theirs.
  claim if succeeds {
    auth_throttle.verify_token_text(_, token, _) returned :valid(result)
  }

  // No token of under 16 bytes signs anyone in, whatever the setting held.
  claim if succeeds { token.size >= 16 }

  match auth_throttle.verify_token_text(socket, token, known) {
    // The check at startup would miss a token if the library split AGENTS differently.
    :valid(name) if not tokens.is_short(token) => name
    :valid(_) | :invalid => fail Rejection.bad_token
    :try_later => fail Rejection.try_later
  }
}

fn report_failed_save(failure: error.Error) -> Text {
  Log.line("can't save a change: {failure}")
  reply.failed_save(failure.had_no_effect())
}

// The listener calls this whenever a connection ends, unless handle_connection returned normally.
pub fn send_goodbye(socket: net.Conn, reason: listener.EndReason) {
  if reply.goodbye(reason) is some(line) { _ = Net.write(socket, line) }
}
