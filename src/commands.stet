// Carries out the requests that change something, and words their replies. Nothing here waits or
// uses a port.
import time
import ./bookings { Booking, Reference }
import ./counters { Counter, CounterId }
import ./office { Office }
import ./parties { Number, Party }
import ./policy { Policy }
import ./protocol { ClerkCommand, Command, ReceptionCommand }
import ./rejection { Rejection, WrongDate }
import ./removals { Removal }
import ./services { Members, members_text }
import ./state { State, max_parties }

part commands/terms

// If this fails, discard the State.
pub fn run(edit state: State, office: Office, caller: Str, command: Command, now: Moment) -> Text {
  spec before = old state
  spec today = office.date(now)
  spec is_same_day = today == before.day

  // A new day only begins when the office's date moves forward, or by NEWDAY.
  claim if command is not :new_day(_) {
    state.day == if today > before.day { today } else { before.day }
  }

  // While the machine's date is behind the queue's, nothing changes except by an accepted NEWDAY.
  claim if today < before.day and command != :new_day(today) {
    fails WrongDate and identical(state, before)
  }

  // A NEWDAY that confirms such a date is always accepted, and empties the office.
  claim if today < before.day and command == :new_day(today) {
    succeeds and result == "OK" and state.is_empty()
  }

  // NEWDAY never empties an office whose date is the machine's.
  claim if today >= before.day and command is :new_day(_) {
    fails Rejection.not_behind and identical(state, before)
  }

  // No command is carried out on another date's queue, whose appointments would be out of order.
  claim if succeeds { state.day == today }
  claim if succeeds and not is_same_day {
    every number: Number {
      if state.parties.row(number) is not none {
        command is :reception(:check_in(_, _) | :arrive(_, _)) and number == Number(1)
      }
    }
  }

  // Whoever is removed by a new day or NEWDAY is saved for the log, and nobody else is.
  claim if succeeds {
    if not is_same_day and before.parties.size() > 0 {
      removal = Removal { queue_date: before.day, machine_date: today, parties: before.entries() }
      state.unlogged == before.unlogged + [removal]
    } else {
      state.unlogged == before.unlogged
    }
  }

  // The rules on saved changes are told when the day really ends.
  claim if succeeds { state.day_end == office.day_end(today) }

  // No command changes the time that those rules judge it by.
  claim state.clock_lag == before.clock_lag

  // A command leaves alone every party that it isn't about, and only DONE and LEAVE remove one.
  claim if is_same_day and succeeds {
    spares_others(command, before.counter_of(caller), before, state)
  }

  // Nobody takes over another clerk's counter, or changes the services that they signed in with.
  claim if is_same_day and succeeds {
    every id: CounterId {
      if state.counters.row(id) != before.counters.row(id) {
        may_change_counter(command, caller, id, before.counters.row(id), state.counters.row(id))
      }
    }
  }

  // A counter has just the services that its clerk gave.
  claim if succeeds and command is :clerk(:sign_in(id, offered)) {
    state.counters.row(id) is some(counter)
      and counter.clerk == caller
      and counter.services == offered
  }

  // While there's room, a party is checked in as it was described, and with the priority that it
  // has earned.
  claim if command is :reception(:check_in(booked, members))
      and (today > before.day or (is_same_day and before.parties.size() < max_parties)) {
    succeeds
      and state.parties.row(Number(state.last_number)) is some(party)
      and party.members == members
      and party.booking is none
      and party.status is :waiting
      and if booked is some(time_of_day)
          and now <= office.today_at(time_of_day, now) + office.policy.late_grace {
            party.priority == :appointment(office.today_at(time_of_day, now))
          } else {
            party.priority is :walk_in(_, since) and since == now
          }
  }

  // Reception is told the number that the party will be called by.
  claim if succeeds and command is :reception(:check_in(_, _)) {
    result == "OK {Number(state.last_number)}" or result == "OK {Number(state.last_number)} late"
  }

  // CALL gives a free counter the next party that it can serve, and says so. The reply is only
  // "OK none" if there's no such party.
  claim if is_same_day
      and command is :clerk(:call)
      and before.counter_of(caller) is some(id)
      and before.is_free(id) {
    succeeds and is_right_call(before, state, id, office.policy, now, result)
  }

  // CALL N is accepted just when the counter is free and may take that party.
  claim if is_same_day
      and command is :clerk(:call_number(number))
      and before.counter_of(caller) is some(id) {
    succeeds
      == (before.is_free(id)
        and before.could_call(id, number)
        and not before.is_held_back(id, number, now))
  }

  // It calls party N to the clerk's own counter, with the priority that it had, and says so.
  claim if is_same_day and succeeds and command is :clerk(:call_number(number)) {
    before.counter_of(caller) is some(id)
      and before.parties.row(number) is some(was)
      and state.parties.row(number) == Party { ..was, status: :called(id, 1) }
      and state.parties.differs_only_at(before.parties, number)
      and result == call_reply(number, was)
  }

  // A clerk can always send their party for a photograph or papers.
  claim if is_same_day
      and command is :clerk(:defer(number, :photo | :papers))
      and before.counter_of(caller) is some(id)
      and before.parties.row(number)?.counter() == id {
    succeeds
  }

  // DEFER keeps the party's priority, and tells the clerk the deadline that it saves.
  claim if is_same_day and succeeds and command is :clerk(:defer(number, reason)) {
    before.parties.row(number) is some(was)
      and state.parties.row(number) is some(party)
      and party.status is :away(_, deadline)
      and party == Party { ..was, status: :away(reason, deadline) }
      and deadline == office.policy.return_deadline(was.priority, now, office.day_end(state.day))
      and result == "OK {office.clock_text(deadline)}"
  }

  // Midnight never comes before a deadline that has been given. Dates end with the year 9999.
  claim if succeeds
      and command is :clerk(:defer(number, _))
      and state.parties.row(number)?.status is some(:away(_, deadline))
      and 0 < state.day.year < 9998 {
    every moment: Moment {
      if now <= moment <= deadline { office.date(moment) <= state.day }
    }
  }

  // RETURN always lets a deferred party back in, and by its deadline that's just as it was before.
  claim if is_same_day
      and command is :reception(:come_back(number))
      and before.parties.row(number) is some(was)
      and was.status is :away(_, deadline) {
    succeeds
      and if now <= deadline {
        result == "OK kept" and state.parties.row(number) == Party { ..was, status: :waiting }
      } else {
        result == "OK late" and state.parties.row(number)?.status is some(:waiting)
      }
  }

  // A command leaves alone every booking that it isn't about. So midnight and NEWDAY remove none.
  claim if succeeds { spares_bookings(command, before, state) }

  // BOOK and CANCEL do what they confirm, and leave CALL with the same choice.
  claim if succeeds and command is :reception(:book(reference, sent)) {
    state.bookings.row(reference) == (before.bookings.row(reference) else sent)
  }

  claim if succeeds and command is :reception(:cancel(reference)) {
    state.bookings.row(reference) is none
  }

  claim if is_same_day and command is :reception(:book(_, _) | :cancel(_)) {
    identical(state.parties, before.parties) and identical(state.counters, before.counters)
  }

  // A party that's at a counter has it to itself, and the counter handles all of its needs.
  claim if succeeds and before.is_valid() { state.is_valid() }

  // A booking never has two parties in the office, or any once it has been served or removed.
  claim if succeeds and before.matches_book() { state.matches_book() }

  carry_out(edit state, office, caller, command, now)
}

// Each command first brings the office to the machine's date. Only NEWDAY can take it back.
fn carry_out(
  edit state: State,
  office: Office,
  caller: Str,
  command: Command,
  now: Moment,
) -> Text {
  today = office.date(now)
  day_end = office.day_end(today)
  match command {
    :clerk(action) => {
      state.move_to(today, day_end)
      run_for_clerk(edit state, office, caller, action, now)
    }
    :reception(action) => {
      state.move_to(today, day_end)
      run_for_reception(edit state, office, action, now)
    }
    :new_day(true_date) => {
      state.go_back_to(today, day_end, true_date)
      "OK"
    }
  }
}

fn run_for_clerk(
  edit state: State,
  office: Office,
  clerk: Str,
  command: ClerkCommand,
  now: Moment,
) -> Text {
  // Without this, the same claim on `run` takes a long search.
  claim if succeeds {
    spares_others(:clerk(command), (old state).counter_of(clerk), old state, state)
  }

  claim if succeeds and (old state).matches_book() { state.matches_book() }
  claim if succeeds and (old state).is_valid() { state.is_valid() }

  match command {
    :sign_in(id, offered) => {
      state.sign_in(clerk, id, offered)
      (number, party) = state.party_at(id) else return "OK free"
      stage = if party.status is :serving(_, _) { "serving" } else { "called" }
      "OK {stage} {number} {members_text(party.members)}"
    }
    :sign_out => {
      state.sign_out(own_counter(state, clerk))
      "OK"
    }
    :call => call(edit state, own_counter(state, clerk), office.policy, now)
    :call_number(number) => {
      party = state.call_number(own_counter(state, clerk), number, office.policy, now)
      call_reply(number, party)
    }
    :recall(number) => "OK {state.recall(own_counter(state, clerk), number)}"
    :serve(number) => {
      state.serve(own_counter(state, clerk), number, now)
      "OK"
    }
    :finish(number) => {
      state.finish(own_counter(state, clerk), number)
      "OK"
    }
    :defer(number, reason) => {
      deadline = state.defer(own_counter(state, clerk), number, reason, office.policy, now)
      "OK {office.clock_text(deadline)}"
    }
  }
}

fn call(edit state: State, id: CounterId, policy: Policy, now: Moment) -> Text {
  claim if (old state).counters.row(id) is not none and (old state).is_free(id) {
    succeeds and is_right_call(old state, state, id, policy, now, result)
  }

  (number, party) = state.call_next(id, policy, now) else return "OK none"
  call_reply(number, party)
}

fn call_reply(number: Number, party: Party) -> Text { "OK {number} {members_text(party.members)}" }

fn own_counter(state: State, clerk: Str) -> CounterId {
  state.counter_of(clerk) else fail Rejection.closed
}

fn run_for_reception(
  edit state: State,
  office: Office,
  command: ReceptionCommand,
  now: Moment,
) -> Text {
  claim if succeeds and (old state).matches_book() { state.matches_book() }
  claim if succeeds and (old state).is_valid() { state.is_valid() }

  match command {
    :check_in(booked, members) => check_in(edit state, office, booked, members, none, now)
    :come_back(number) => if state.come_back(number, now) { "OK kept" } else { "OK late" }
    :leave(number) => {
      state.leave(number)
      "OK"
    }
    :close(id) => {
      state.close(id)
      "OK"
    }
    :book(reference, booking) => {
      state.book(reference, booking)
      "OK"
    }
    :arrive(reference, came) => arrive(edit state, office, reference, came, now)
    :cancel(reference) => {
      state.cancel(reference)
      "OK"
    }
  }
}

fn check_in(
  edit state: State,
  office: Office,
  booked: time.TimeOfDay?,
  members: Members,
  reference: Reference?,
  now: Moment,
) -> Text {
  appointment = booked.map(time_of_day => office.today_at(time_of_day, now))
  priority = office.policy.priority_on_arrival(appointment, now)
  number = state.check_in(members, priority, reference)
  if priority is :walk_in(:missed_appointment, _) { "OK {number} late" } else { "OK {number}" }
}

fn arrive(
  edit state: State,
  office: Office,
  reference: Reference,
  came: Members?,
  now: Moment,
) -> Text {
  spec before = old state
  claim if succeeds and before.matches_book() { state.matches_book() }

  // ARRIVE can be sent again. It changes nothing, and gives the number of the booking's own party.
  claim if before.matches_book() and before.party_with(reference) is some(number) {
    succeeds and result == "OK {number} already" and identical(state, before)
  }

  // Otherwise, while there's room, it checks in any of today's bookings that hasn't been served.
  claim if before.bookings.row(reference) is some(booked)
      and booked.date == before.day
      and booked.progress is not :served
      and before.parties.size() < max_parties
      and before.party_with(reference) is none {
    succeeds
      and state.parties.row(Number(state.last_number)) is some(party)
      and party.booking == reference
      and party.members == (came else booked.members)
      and party.status is :waiting
      and if now <= office.today_at(booked.time, now) + office.policy.late_grace {
        party.priority == :appointment(office.today_at(booked.time, now))
          and result == "OK {Number(state.last_number)}"
      } else {
        party.priority == :walk_in(:missed_appointment, now)
          and result == "OK {Number(state.last_number)} late"
      }
  }

  booking = state.booking(reference)
  if booking.date != state.day { fail Rejection.not_today }
  if state.party_with(reference) is some(number) { return "OK {number} already" }
  if booking.progress is :served { fail Rejection.used }
  check_in(edit state, office, booking.time, came else booking.members, reference, now)
}
