// Handles one connection. A change gets its reply only once it's on disk.
import error
import net
import server/auth_throttle
import server/config
import server/listener
import server/rules
import ./feed { Feed }
import ./market { database }
import ./rejection { Rejection }
import ./reply
import ./request { Request }

const max_line_size = 4_096

pub const options: listener.Options = listener.Options {
  idle_timeout: 10m,
  request_read_timeout: 30s,
  shutdown_timeout: 4s,
}

// What the broker knows about the client on a connection.
type Session { agent: Text? = none }

pub fn handle_connection(edit connection: listener.Connection, tokens: config.Tokens) {
  var session = Session {}
  loop {
    connection.mark_idle()  // A shutdown doesn't wait for a connection that is between requests.
    line = connection.read_line(max_line_size)
    answer = session.respond(request.parse(line), connection.socket, tokens) catch e {
      match e {
        Rejection(reason) if reason.closes_connection() =>
          return connection.send(reply.error(reason))
        Rejection(reason) => reply.error(reason)
        error.Error(failure) => return connection.send(report_failed_save(failure))
      }
    }

    connection.send(answer)
  }
}

fn Session.respond(edit self, asked: Request, socket: net.Conn, tokens: config.Tokens) -> Text {
  match asked {
    :sign_in(token) => {
      name = agent_with_token(token, socket, tokens)
      @agent = name
      "OK {name}\n"
    }
    :change(change) => {
      agent = @agent else fail Rejection.not_agent
      event = database.change(rules.no_caller(), (state, _) => {
        state.apply(agent, change)
        state.last_event
      })

      "OK {event}\n"
    }
    :subscribe(search) => {
      state = database.state()
      subscribed = Feed(state, search) catch _ { fail Rejection.too_broad }
      reply.whole_list("OK", subscribed, state)
    }
  }
}

fn agent_with_token(token: Str, socket: net.Conn, tokens: config.Tokens) -> Text {
  match auth_throttle.verify_token_text(socket, token, tokens) {
    :valid(name) => name
    :invalid => fail Rejection.bad_token
    :try_later => fail Rejection.try_later
  }
}

fn report_failed_save(failure: error.Error) -> Str {
  Log.line("can't save a change: {failure}")
  if failure.had_no_effect() {
    "ERR down the change wasn't saved\n"
  } else {
    "ERR unsure the change may or may not have been saved\n"
  }
}

// The listener calls this whenever a connection ends, unless handle_connection returned normally.
pub fn send_goodbye(socket: net.Conn, reason: listener.EndReason) {
  match reason {
    :full | :draining | :idle | :too_long => _ = Net.write(socket, "BYE {reason.name}\n")
    :stopped(_) | :closed | :aborted => {}
  }
}
