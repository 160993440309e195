// Carries out requests, and words their replies. Nothing here waits or uses a port.
import ./counters { CounterId }
import ./protocol { ClerkCommand, ReceptionCommand, Request }
import ./rejection { Rejection }
import ./services { members_text }
import ./staff { Role }
import ./state { State }

// If this fails, discard the State.
pub fn run(edit state: State, role: Role, name: Str, request: Request) -> Text {
  match (role, request) {
    (:clerk, :clerk(command)) => run_for_clerk(edit state, name, command)
    (:reception, :reception(command)) => run_for_reception(edit state, command)
    (:clerk, :reception(_)) | (:reception, :clerk(_)) => fail Rejection.forbidden
  }
}

fn run_for_clerk(edit state: State, clerk: Str, command: ClerkCommand) -> Text {
  match command {
    :sign_in(id, offered) => {
      state.sign_in(clerk, id, offered)
      (number, party) = state.party_at(id) else return "OK free"
      "OK called {number} {members_text(party.members)}"
    }
    :call => {
      (number, party) = state.call_next(own_counter(state, clerk)) else return "OK none"
      "OK {number} {members_text(party.members)}"
    }
  }
}

fn own_counter(state: State, clerk: Str) -> CounterId {
  state.counter_of(clerk) else fail Rejection.closed
}

fn run_for_reception(edit state: State, command: ReceptionCommand) -> Text {
  match command {
    :check_in(members) => "OK {state.check_in(members)}"
  }
}
