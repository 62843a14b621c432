// Handles one connection. A write gets its reply only once it's on disk, and a read sees only
// what's on disk.
import error
import net
import server/listener
import server/rules
import ./changes { Change }
import ./protocol { Request }
import ./refusal { Refusal }
import ./state { database }

const max_line_size = 32 << 10

pub const options: listener.Options = listener.Options {
  files_per_connection: 0,
  read_timeout: 30s,
  shutdown_timeout: 4s,
}

pub fn handle_connection(edit connection: listener.Connection) {
  loop {
    connection.mark_idle()  // A shutdown doesn't wait for a connection that is between requests.
    line = connection.read_line(max_line_size)
    reply = respond(protocol.parse_request(line)) catch e {
      match e {
        Refusal(refusal) => refusal.reply()
        error.Error(failure) => {
          Log.line("can't save: {failure}")
          if failure.had_no_effect() { "ERR unsaved\n" } else { "ERR unsure\n" }
        }
      }
    }

    connection.send(reply)
  }
}

fn respond(request: Request) -> Text {
  match request {
    :latest => {
      state = database.state()
      change = state.change(state.latest) else return "OK 0\n"
      "OK {change.number} {change.label}\n"
    }
    :publish(number, label) => {
      database.change(rules.no_caller(), (state, _) => state.publish(Change { number, label }))
      "OK {number}\n"
    }
  }
}

// The listener calls this whenever a connection ends, unless handle_connection returned normally.
pub fn send_goodbye(socket: net.Conn, reason: listener.EndReason) {
  match reason {
    :full => _ = Net.write(socket, "BYE full\n")
    :draining => _ = Net.write(socket, "BYE stopping\n")
    :idle => _ = Net.write(socket, "BYE idle\n")
    :too_long => _ = Net.write(socket, "BYE too_long\n")
    :stopped(_) | :closed | :aborted => {}
  }
}
