// Handles one connection. A change gets its reply only once it's on disk.
import error
import net
import server/listener
import server/rules
import ./market { database }
import ./rejection { Rejection }
import ./request { Request }

const max_line_size = 4_096

pub const options: listener.Options = listener.Options {
  idle_timeout: 10m,
  request_read_timeout: 30s,
  shutdown_timeout: 4s,
}

pub fn handle_connection(edit connection: listener.Connection) {
  loop {
    connection.mark_idle()  // A shutdown doesn't wait for a connection that is between requests.
    line = connection.read_line(max_line_size)
    reply = respond(request.parse(line)) catch e {
      match e {
        // The client may be speaking another protocol, so its later lines mustn't run as commands.
        Rejection(:unknown) => return connection.send(error_line(:unknown))
        Rejection(reason) => error_line(reason)
        error.Error(failure) => return connection.send(report_failed_save(failure))
      }
    }

    connection.send(reply)
  }
}

fn respond(asked: Request) -> Text {
  match asked {
    :list(home) => {
      event = database.change(rules.no_caller(), (state, _) => {
        state.list(home)
        state.last_event
      })

      "OK {event}\n"
    }
  }
}

fn error_line(reason: Rejection) -> Text { "ERR {reason.name} {reason.explanation}\n" }

fn report_failed_save(failure: error.Error) -> Str {
  Log.line("can't save a change: {failure}")
  if failure.had_no_effect() {
    "ERR down the change wasn't saved\n"
  } else {
    "ERR unsure the change may or may not have been saved\n"
  }
}

// The listener calls this whenever a connection ends, unless handle_connection returned normally.
pub fn send_goodbye(socket: net.Conn, reason: listener.EndReason) {
  match reason {
    :full | :draining | :idle | :too_long => _ = Net.write(socket, "BYE {reason.name}\n")
    :stopped(_) | :closed | :aborted => {}
  }
}
