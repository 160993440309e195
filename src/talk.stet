// Handles one connection. A request gets its reply only once what it changed is on disk.
import cores
import error
import net
import server/listener
import server/rules
import server/saved_state
import ./commands
import ./local_zone
import ./office { Office }
import ./policy { Policy }
import ./protocol { Command, Query }
import ./queries
import ./rejection { Rejection, WrongDate }
import ./staff { Roster, Staff }
import ./state { database }

const max_line_size = 1_024

pub const options: listener.Options = listener.Options {
  request_read_timeout: 60s,
  shutdown_timeout: 4s,
}

pub fn handle_connection(edit connection: listener.Connection, policy: Policy, roster: Roster) {
  // Nothing reads or changes the queue until a token has been accepted, so no reply to a stranger
  // can depend on it.
  claim never uses saved_state.Store except [respond]
  claim before respond(_, staff, _) {
    any Roster.authenticate(_, _, _, _) returned known { identical(known, staff) }
  }

  connection.mark_idle()
  first_line = connection.read_line(max_line_size)
  caller = authenticate(connection.socket, roster, first_line) catch reason {
    return connection.send("ERR {reason.name}\n")
  }

  connection.send("OK {caller.name}\n")

  // Staff may be silent for as long as it takes to serve someone. TCP keepalive drops a dead
  // client.
  connection.idle_timeout = forever
  loop {
    connection.mark_idle()  // A shutdown doesn't wait for a connection that is between requests.
    line = connection.read_line(max_line_size)
    connection.flush()  // Or the last reply could be held back until this request had run.
    office = Office { policy, time_zone: local_zone.current() }
    reply = respond(office, caller, line) catch e {
      match e {
        // The client may be speaking another protocol, so its later lines mustn't run as commands.
        Rejection(:unknown) => return connection.send("ERR unknown\n")
        Rejection(reason) => "ERR {reason.name}"
        WrongDate { machine, queue } => {
          Log.line("the machine's date is {machine}, but the queue's is {queue}")
          "ERR date"
        }
        listener.EndReason(reason) => fail reason
        error.Error(failure) => {
          Log.line("can't save a change: {failure}")
          return connection.send("ERR down\n")
        }
      }
    }

    connection.send("{reply}\n")
  }
}

fn authenticate(socket: net.Conn, roster: Roster, line: [u8]) -> Staff {
  (role, token) = protocol.parse_auth(line)
  roster.authenticate(socket, role, token)
}

// Returns the reply to a line. A command is one change to the store, and each time that removals
// are logged is another, so even a query can make one.
fn respond(office: Office, caller: Staff, line: [u8]) -> Text {
  // A command runs as it was parsed for the caller's role, in their name and with the office's
  // settings.
  claim before commands.run(_, used_office, name, command, _) {
    identical(used_office, office)
      and name == caller.name
      and protocol.parse(line, caller.role) returned :command(command)
  }

  claim before queries.answer(_, _, _, _) { caller.role is :reception }

  request = protocol.parse(line, caller.role)
  log_removals(office)  // A crash or a failed disk may have left some from an earlier command.
  match request {
    :query(query) => answer_query(office, query)
    :command(command) => {
      reply = save_command(office, caller, command)
      log_removals(office)  // This command may have emptied the office.
      reply
    }
  }
}

// An estimate for a full room and book can take a second, and clerks shouldn't wait for it.
fn answer_query(office: Office, query: Query) -> Text {
  (saved, now) = (database.state(), Clock.now())
  cores.compute(() => queries.answer(saved, office, query, now))
    else fail listener.EndReason.aborted
}

// Runs a command as one change to the store, which saves nothing if it's rejected.
fn save_command(office: Office, caller: Staff, command: Command) -> Text {
  database.change(rules.no_caller(), (state, tx) => {
    now = state.follow_clock(Clock.now(), tx.now)
    commands.run(edit state, office, caller.name, command, now)
  })
}

// A removal is logged after it has been saved, and before it's forgotten. So a fault can have it
// logged twice, but can't lose it or make one up.
fn log_removals(office: Office) {
  if database.state().unlogged.is_empty() { return }
  database.change(rules.no_caller(), (state, _) => {
    for removal in state.take_unlogged() { removal.log(office) }
  }) catch failure {
    Log.line("can't save a change: {failure}")
  }
}

pub fn send_goodbye(socket: net.Conn, reason: listener.EndReason) {
  match reason {
    :full => _ = Net.write(socket, "ERR overloaded\n")
    :too_long => _ = Net.write(socket, "ERR too_long\n")
    :draining | :idle | :stopped(_) | :closed | :aborted => {}
  }
}
