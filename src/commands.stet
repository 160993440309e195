// Carries out the requests that change something, and words their replies. Nothing here waits or
// uses a port. Callers come in by `run`, which is in commands/claims.stet with its claims.
import time
import ./bookings { Booking, Reference }
import ./counters { Counter, CounterId }
import ./office { Office }
import ./parties { Number, Party }
import ./policy { Policy }
import ./protocol { ClerkCommand, Command, ReceptionCommand }
import ./rejection { Rejection, WrongDate }
import ./removals { Removal }
import ./services { Members, members_text }
import ./state { State, max_parties }

part commands/claims, commands/terms

// Each command first brings the office to the machine's date. Only NEWDAY can take it back.
fn carry_out(
  edit state: State,
  office: Office,
  caller: Str,
  command: Command,
  now: Moment,
) -> Text {
  today = office.date(now)
  day_end = office.day_end(today)
  match command {
    :clerk(action) => {
      state.move_to(today, day_end)
      run_for_clerk(edit state, office, caller, action, now)
    }
    :reception(action) => {
      state.move_to(today, day_end)
      run_for_reception(edit state, office, action, now)
    }
    :new_day(true_date) => {
      state.go_back_to(today, day_end, true_date)
      "OK"
    }
  }
}

fn run_for_clerk(
  edit state: State,
  office: Office,
  clerk: Str,
  command: ClerkCommand,
  now: Moment,
) -> Text {
  // These three repeat claims of `run`, so that its proofs are split by role. Without them, those
  // take a long search.
  claim if succeeds {
    spares_others(:clerk(command), (old state).counter_of(clerk), old state, state)
  }

  claim if succeeds and (old state).matches_book() { state.matches_book() }
  claim if succeeds and (old state).is_valid() { state.is_valid() }

  match command {
    :sign_in(id, offered) => {
      state.sign_in(clerk, id, offered)
      (number, party) = state.party_at(id) else return "OK free"
      stage = if party.status is :serving(_, _) { "serving" } else { "called" }
      "OK {stage} {number} {members_text(party.members)}"
    }
    :sign_out => {
      state.sign_out(own_counter(state, clerk))
      "OK"
    }
    :call => call(edit state, own_counter(state, clerk), office.policy, now)
    :call_number(number) => {
      party = state.call_number(own_counter(state, clerk), number, office.policy, now)
      call_reply(number, party)
    }
    :recall(number) => "OK {state.recall(own_counter(state, clerk), number)}"
    :serve(number) => {
      state.serve(own_counter(state, clerk), number, now)
      "OK"
    }
    :finish(number) => {
      state.finish(own_counter(state, clerk), number)
      "OK"
    }
    :defer(number, reason) => {
      deadline = state.defer(own_counter(state, clerk), number, reason, office.policy, now)
      "OK {office.clock_text(deadline)}"
    }
  }
}

fn call(edit state: State, id: CounterId, policy: Policy, now: Moment) -> Text {
  // This repeats a claim of `run`, whose proof is too large to find without it.
  claim if (old state).counters.row(id) is not none and (old state).is_free(id) {
    succeeds and is_right_call(old state, state, id, policy, now, result)
  }

  (number, party) = state.call_next(id, policy, now) else return "OK none"
  call_reply(number, party)
}

fn call_reply(number: Number, party: Party) -> Text { "OK {number} {members_text(party.members)}" }

fn own_counter(state: State, clerk: Str) -> CounterId {
  state.counter_of(clerk) else fail Rejection.closed
}

fn run_for_reception(
  edit state: State,
  office: Office,
  command: ReceptionCommand,
  now: Moment,
) -> Text {
  // These repeat claims of `run`, for the same reason as in `run_for_clerk`.
  claim if succeeds and (old state).matches_book() { state.matches_book() }
  claim if succeeds and (old state).is_valid() { state.is_valid() }

  match command {
    :check_in(booked, members) => check_in(edit state, office, booked, members, none, now)
    :come_back(number) => if state.come_back(number, now) { "OK kept" } else { "OK late" }
    :leave(number) => {
      state.leave(number)
      "OK"
    }
    :close(id) => {
      state.close(id)
      "OK"
    }
    :book(reference, booking) => {
      state.book(reference, booking)
      "OK"
    }
    :arrive(reference, came) => arrive(edit state, office, reference, came, now)
    :cancel(reference) => {
      state.cancel(reference)
      "OK"
    }
  }
}

fn check_in(
  edit state: State,
  office: Office,
  booked: time.TimeOfDay?,
  members: Members,
  reference: Reference?,
  now: Moment,
) -> Text {
  appointment = booked.map(time_of_day => office.today_at(time_of_day, now))
  priority = office.policy.priority_on_arrival(appointment, now)
  number = state.check_in(members, priority, reference)
  if priority is :walk_in(:missed_appointment, _) { "OK {number} late" } else { "OK {number}" }
}

fn arrive(
  edit state: State,
  office: Office,
  reference: Reference,
  came: Members?,
  now: Moment,
) -> Text {
  spec before = old state

  // This repeats a claim of `run`, so that the one command that gives a party a booking has its own
  // small proof. The other two claims are only made here.
  claim if succeeds and before.matches_book() { state.matches_book() }

  // ARRIVE can be sent again. It changes nothing, and gives the number of the booking's own party.
  claim if before.matches_book() and before.party_with(reference) is some(number) {
    succeeds and result == "OK {number} already" and identical(state, before)
  }

  // Otherwise, while there's room, it checks in any of today's bookings that hasn't been served.
  claim if before.bookings.row(reference) is some(booked)
      and booked.date == before.day
      and booked.progress is not :served
      and before.parties.size() < max_parties
      and before.party_with(reference) is none {
    succeeds
      and state.parties.row(Number(state.last_number)) is some(party)
      and party.booking == reference
      and party.members == (came else booked.members)
      and party.status is :waiting
      and if now <= office.today_at(booked.time, now) + office.policy.late_grace {
        party.priority == :appointment(office.today_at(booked.time, now))
          and result == "OK {Number(state.last_number)}"
      } else {
        party.priority == :walk_in(:missed_appointment, now)
          and result == "OK {Number(state.last_number)} late"
      }
  }

  booking = state.booking(reference)
  if booking.date != state.day { fail Rejection.not_today }
  if state.party_with(reference) is some(number) { return "OK {number} already" }
  if booking.progress is :served { fail Rejection.used }
  check_in(edit state, office, booking.time, came else booking.members, reference, now)
}
