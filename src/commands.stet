// Carries out requests, and words their replies. Nothing here waits or uses a port.
import ./protocol { Request }
import ./rejection { Rejection }
import ./staff { Staff }
import ./state { State }

pub fn run(edit state: State, caller: Staff, request: Request) -> Text {
  if caller.role is not :reception { fail Rejection.forbidden }
  match request {
    :check_in(members) => "OK {state.check_in(members)}"
  }
}
