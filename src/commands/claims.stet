// The one way in to the commands, with what's claimed of all of them. commands.stet has the code.
part of commands

// Carries out a command, and returns its reply. If this fails, discard the State.
pub fn run(edit state: State, office: Office, caller: Str, command: Command, now: Moment) -> Text {
  spec before = old state
  spec today = office.date(now)
  spec is_same_day = today == before.day

  // ## Dates and the clock

  // A new day only begins when the office's date moves forward, or by NEWDAY.
  claim if command is not :new_day(_) {
    state.day == if today > before.day { today } else { before.day }
  }

  // While the machine's date is behind the queue's, nothing changes except by an accepted NEWDAY.
  claim if today < before.day and command != :new_day(today) {
    fails WrongDate and identical(state, before)
  }

  // A NEWDAY that confirms such a date is always accepted, and empties the office.
  claim if today < before.day and command == :new_day(today) {
    succeeds and result == "OK" and state.is_empty()
  }

  // NEWDAY never empties an office whose date is the machine's.
  claim if today >= before.day and command is :new_day(_) {
    fails Rejection.not_behind and identical(state, before)
  }

  // No command is carried out on another date's queue, whose appointments would be out of order.
  claim if succeeds { state.day == today }
  claim if succeeds and not is_same_day {
    every number: Number {
      if state.parties.row(number) is not none {
        command is :reception(:check_in(_, _) | :arrive(_, _)) and number == Number(1)
      }
    }
  }

  // Whoever is removed by a new day or NEWDAY is saved for the log, and nobody else is.
  claim if succeeds {
    if not is_same_day and before.parties.size() > 0 {
      removal = Removal { queue_date: before.day, machine_date: today, parties: before.entries() }
      state.unlogged == before.unlogged + [removal]
    } else {
      state.unlogged == before.unlogged
    }
  }

  // The rules on saved changes are told when the day really ends.
  claim if succeeds { state.day_end == office.day_end(today) }

  // No command changes the time that those rules judge it by.
  claim state.clock_lag == before.clock_lag

  // ## Counters

  // A party that's at a counter has it to itself, and the counter handles all of its needs.
  claim if succeeds and before.is_valid() { state.is_valid() }

  // Nobody takes over another clerk's counter, or changes the services that they signed in with.
  claim if is_same_day and succeeds {
    every id: CounterId {
      if state.counters.row(id) != before.counters.row(id) {
        may_change_counter(command, caller, id, before.counters.row(id), state.counters.row(id))
      }
    }
  }

  // A counter has just the services that its clerk gave.
  claim if succeeds and command is :clerk(:sign_in(id, offered)) {
    state.counters.row(id) is some(counter)
      and counter.clerk == caller
      and counter.services == offered
  }

  // ## Parties

  // A command leaves alone every party that it isn't about, and only DONE and LEAVE remove one.
  claim if is_same_day and succeeds {
    spares_others(command, before.counter_of(caller), before, state)
  }

  // While there's room, a party is checked in as it was described, and with the priority that it
  // has earned.
  claim if command is :reception(:check_in(booked, members))
      and (today > before.day or (is_same_day and before.parties.size() < max_parties)) {
    succeeds
      and state.parties.row(Number(state.last_number)) is some(party)
      and party.members == members
      and party.booking is none
      and party.status is :waiting
      and if booked is some(time_of_day)
          and now <= office.today_at(time_of_day, now) + office.policy.late_grace {
            party.priority == :appointment(office.today_at(time_of_day, now))
          } else {
            party.priority is :walk_in(_, since) and since == now
          }
  }

  // Reception is told the number that the party will be called by.
  claim if succeeds and command is :reception(:check_in(_, _)) {
    result == "OK {Number(state.last_number)}" or result == "OK {Number(state.last_number)} late"
  }

  // ## Calls

  // CALL gives a free counter the next party that it can serve, and says so. The reply is only
  // "OK none" if there's no such party.
  claim if is_same_day
      and command is :clerk(:call)
      and before.counter_of(caller) is some(id)
      and before.is_free(id) {
    succeeds and is_right_call(before, state, id, office.policy, now, result)
  }

  // CALL N is accepted just when the counter is free and may take that party.
  claim if is_same_day
      and command is :clerk(:call_number(number))
      and before.counter_of(caller) is some(id) {
    succeeds
      == (before.is_free(id)
        and before.could_call(id, number)
        and not before.is_held_back(id, number, now))
  }

  // It calls party N to the clerk's own counter, with the priority that it had, and says so.
  claim if is_same_day and succeeds and command is :clerk(:call_number(number)) {
    before.counter_of(caller) is some(id)
      and before.parties.row(number) is some(was)
      and state.parties.row(number) == Party { ..was, status: :called(id, 1) }
      and state.parties.differs_only_at(before.parties, number)
      and result == call_reply(number, was)
  }

  // ## Deferring and returning

  // A clerk can always send their party for a photograph or papers.
  claim if is_same_day
      and command is :clerk(:defer(number, :photo | :papers))
      and before.counter_of(caller) is some(id)
      and before.parties.row(number)?.counter() == id {
    succeeds
  }

  // DEFER keeps the party's priority, and tells the clerk the deadline that it saves.
  claim if is_same_day and succeeds and command is :clerk(:defer(number, reason)) {
    before.parties.row(number) is some(was)
      and state.parties.row(number) is some(party)
      and party.status is :away(_, deadline)
      and party == Party { ..was, status: :away(reason, deadline) }
      and deadline == office.policy.return_deadline(was.priority, now, office.day_end(state.day))
      and result == "OK {office.clock_text(deadline)}"
  }

  // Midnight never comes before a deadline that has been given. Dates end with the year 9999.
  claim if succeeds
      and command is :clerk(:defer(number, _))
      and state.parties.row(number)?.status is some(:away(_, deadline))
      and 0 < state.day.year < 9998 {
    every moment: Moment {
      if now <= moment <= deadline { office.date(moment) <= state.day }
    }
  }

  // RETURN always lets a deferred party back in, and by its deadline that's just as it was before.
  claim if is_same_day
      and command is :reception(:come_back(number))
      and before.parties.row(number) is some(was)
      and was.status is :away(_, deadline) {
    succeeds
      and if now <= deadline {
        result == "OK kept" and state.parties.row(number) == Party { ..was, status: :waiting }
      } else {
        result == "OK late" and state.parties.row(number)?.status is some(:waiting)
      }
  }

  // ## The book

  // A booking never has two parties in the office, or any once it has been served or removed.
  claim if succeeds and before.matches_book() { state.matches_book() }

  // A command leaves alone every booking that it isn't about. So midnight and NEWDAY remove none.
  claim if succeeds { spares_bookings(command, before, state) }

  // BOOK and CANCEL do what they confirm, and leave CALL with the same choice.
  claim if succeeds and command is :reception(:book(reference, sent)) {
    state.bookings.row(reference) == (before.bookings.row(reference) else sent)
  }

  claim if succeeds and command is :reception(:cancel(reference)) {
    state.bookings.row(reference) is none
  }

  claim if is_same_day and command is :reception(:book(_, _) | :cancel(_)) {
    identical(state.parties, before.parties) and identical(state.counters, before.counters)
  }

  carry_out(edit state, office, caller, command, now)
}
