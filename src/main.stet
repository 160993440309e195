// A server that tells passport clerks whom to call next. README.md has its protocol.
import cli
import net
import system
import tasks
import server/listener
import server/saved_state
import ./local_zone { LastZone, LocalZone }
import ./policy { Period, Policy }
import ./staff { Roster }
import ./state { database }
import ./talk

// The claims on `commands.run` and in talk.stet would miss a second way to the queue.
claim never uses saved_state.Database.change except [talk.respond]
claim never uses saved_state.Database.state except [talk.respond]

// Tells passport clerks whom to call next.
data Options is cli.Cli {
  listen: net.Address,  // where clerks and reception connect
  data: cli.File?,  // the folder that holds the queue and the book (data by default)
  early_grace: Period = 5m,  // how long before its time an appointment passes the walk-ins
  late_grace: Period = 10m,  // how late a party may be and still keep its appointment
  return_grace: Period = 30m,  // how long a deferred party may be away and keep its priority
  family_head_start: Period = 10m,  // how much earlier a walk-in family counts as having come
}

fn main() {
  system.private_file_modes()  // so that this machine's other users can't read what it saves
  options = cli.read<Options>("caller")
  policy = Policy {
    early_grace: options.early_grace,
    late_grace: options.late_grace,
    return_grace: options.return_grace,
    family_head_start: options.family_head_start,
  }

  last_zone = LastZone.at_start()
  roster = Roster.from_env()
  data: Path = options.data?.path() else "data"
  with LocalZone = take last_zone,
      saved_state.Store = database.open_in(data, saved_state.Options {}) {
    database.upkeep().run(() => serve(options.listen, policy, roster))
  }
}

fn serve(address: net.Address, policy: Policy, roster: Roster) {
  has_listened = listener.serve(
    address.host,
    address.port,
    talk.options,
    port => Console.line("listening on {address.line_with_port(port)}"),
    connection => talk.handle_connection(edit connection, policy, roster),
    talk.send_goodbye,
  )
  if not has_listened { tasks.quit(1) }
}
