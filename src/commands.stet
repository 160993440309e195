// Carries out the requests that change something, and words their replies. Nothing here waits or
// uses a port.
import ./counters { CounterId }
import ./office { Office }
import ./protocol { ClerkCommand, Command, ReceptionCommand }
import ./rejection { Rejection }
import ./services { members_text }
import ./state { State }

// If this fails, discard the State.
pub fn run(edit state: State, office: Office, caller: Str, command: Command, now: Moment) -> Text {
  state.move_to(office.date(now))
  match command {
    :clerk(action) => run_for_clerk(edit state, office, caller, action, now)
    :reception(action) => run_for_reception(edit state, office, action, now)
  }
}

fn run_for_clerk(
  edit state: State,
  office: Office,
  clerk: Str,
  command: ClerkCommand,
  now: Moment,
) -> Text {
  match command {
    :sign_in(id, offered) => {
      state.sign_in(clerk, id, offered)
      (number, party) = state.party_at(id) else return "OK free"
      stage = if party.status is :serving(_, _) { "serving" } else { "called" }
      "OK {stage} {number} {members_text(party.members)}"
    }
    :sign_out => {
      state.sign_out(own_counter(state, clerk))
      "OK"
    }
    :call => {
      id = own_counter(state, clerk)
      (number, party) = state.call_next(id, office.policy, now) else return "OK none"
      "OK {number} {members_text(party.members)}"
    }
    :recall(number) => "OK {state.recall(own_counter(state, clerk), number)}"
    :serve(number) => {
      state.serve(own_counter(state, clerk), number, now)
      "OK"
    }
    :finish(number) => {
      state.finish(own_counter(state, clerk), number)
      "OK"
    }
    :defer(number, reason) => {
      deadline = state.defer(own_counter(state, clerk), number, reason, office.policy, now)
      "OK {office.clock_text(deadline)}"
    }
  }
}

fn own_counter(state: State, clerk: Str) -> CounterId {
  state.counter_of(clerk) else fail Rejection.closed
}

fn run_for_reception(
  edit state: State,
  office: Office,
  command: ReceptionCommand,
  now: Moment,
) -> Text {
  match command {
    :check_in(booked, members) => {
      appointment = booked.map(time_of_day => office.today_at(time_of_day, now))
      priority = office.policy.priority_on_arrival(appointment, now)
      number = state.check_in(members, priority)
      if priority is :walk_in(:missed_appointment, _) { "OK {number} late" } else { "OK {number}" }
    }
    :come_back(number) => if state.come_back(number, now) { "OK kept" } else { "OK late" }
    :leave(number) => {
      state.leave(number)
      "OK"
    }
    :close(id) => {
      state.close(id)
      "OK"
    }
  }
}
