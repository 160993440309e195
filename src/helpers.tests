// An office with no network or disk, for tests of the commands.
import ./commands
import ./protocol
import ./staff { Role }
import ./state { State }

pub data TestOffice { state: State = State.new(), now: Moment = Moment.epoch() }

pub fn TestOffice.reception(edit self, line: Str) -> Text { @send(:reception, "rita", line) }

pub fn TestOffice.clerk(edit self, name: Str, line: Str) -> Text { @send(:clerk, name, line) }

// Handles a request as talk.stet does. A rejected request's draft is discarded.
fn TestOffice.send(edit self, role: Role, name: Str, line: Str) -> Text {
  var draft = copy @state
  reply = commands.run(edit draft, role, name, protocol.parse(line), @now) catch e {
    return "ERR {e.name}"
  }

  @state = draft
  reply
}
