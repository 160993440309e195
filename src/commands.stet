// Carries out requests, and words their replies. Nothing here waits or uses a port.
import ./protocol { Request }
import ./state { State }

pub fn run(edit state: State, request: Request) -> Text {
  match request {
    :check_in(members) => "OK {state.check_in(members)}"
  }
}
