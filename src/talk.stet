// Handles one connection. A request gets its reply only once what it changed is on disk.
import error
import net
import server/listener
import server/rules
import ./commands
import ./protocol { Request }
import ./rejection { Rejection }
import ./state { database }

const max_line_size = 1_024

pub const options: listener.Options = listener.Options { shutdown_timeout: 4s }

pub fn handle_connection(edit connection: listener.Connection) {
  loop {
    connection.mark_idle()  // A shutdown doesn't wait for a connection that is between requests.
    line = connection.read_line(max_line_size)
    reply = carry_out(protocol.parse(line)) catch e {
      match e {
        // The client may be speaking another protocol, so its later lines mustn't run as commands.
        Rejection(:unknown) => return connection.send("ERR unknown\n")
        Rejection(reason) => "ERR {reason.name}"
        error.Error(failure) => {
          Log.line("can't save a change: {failure}")
          return connection.send("ERR down\n")
        }
      }
    }

    connection.send("{reply}\n")
  }
}

// Runs the request as one change to the store, which saves nothing if it's rejected.
fn carry_out(request: Request) -> Text {
  database.change(rules.no_caller(), (state, _) => commands.run(edit state, request))
}

pub fn send_goodbye(socket: net.Conn, reason: listener.EndReason) {
  match reason {
    :full => _ = Net.write(socket, "ERR overloaded\n")
    :too_long => _ = Net.write(socket, "ERR too_long\n")
    :draining | :idle | :stopped(_) | :closed | :aborted => {}
  }
}
