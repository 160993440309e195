// A server that tells passport clerks whom to call next. README.md has its protocol.
import cli
import net
import system
import tasks
import server/listener
import server/saved_state
import ./staff { Roster }
import ./state { database }
import ./talk

// Tells passport clerks whom to call next.
data Options is cli.Cli {
  listen: net.Address,  // where clerks and reception connect
  data: cli.File?,      // the folder that holds the queue (data by default)
}

fn main() {
  system.private_file_modes()  // so that this machine's other users can't read what it saves
  options = cli.read<Options>("caller")
  roster = Roster.from_env()
  data: Path = options.data?.path() else "data"
  with saved_state.Store = database.open_in(data, saved_state.Options {}) {
    database.upkeep().run(() => serve(options.listen, roster))
  }
}

fn serve(address: net.Address, roster: Roster) {
  has_listened = listener.serve(
    address.host,
    address.port,
    talk.options,
    port => Console.line("listening on {address.line_with_port(port)}"),
    connection => talk.handle_connection(edit connection, roster),
    talk.send_goodbye,
  )
  if not has_listened { tasks.quit(1) }
}
