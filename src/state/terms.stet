// The terms in which claims and rules speak of the state. None of this runs.
part of state

pub spec fn State.is_free(self, id: CounterId) -> Bool {
  every number: Number {
    if @parties.row(number) is some(party) { party.counter() != id }
  }
}

spec fn State.handles(self, id: CounterId, party: Party) -> Bool {
  @counters.row(id) is some(counter) and every member in party.members {
    every need in member.needs { counter.services.has(need) }
  }
}

// A party that's at a counter has it to itself, and the counter handles all of its needs.
pub spec fn State.is_valid(self) -> Bool {
  opaque
  every number: Number {
    if @parties.row(number) is some(party) and party.counter() is some(id) {
      @handles(id, party) and every other: Number {
        if other != number and @parties.row(other) is some(rival) { rival.counter() != id }
      }
    }
  }
}

// A party's booking is in the book, is for today and hasn't been served, and no other party has it.
pub spec fn State.matches_book(self) -> Bool {
  opaque
  every number: Number {
    if @parties.row(number) is some(party) and party.booking is some(reference) {
      @bookings.row(reference) is some(booking)
        and booking.date == @day
        and booking.progress is :checked_in
        and every other: Number {
          if other != number and @parties.row(other) is some(rival) { rival.booking != reference }
        }
    }
  }
}

pub proof fn new_state_is_valid() { claim State {}.is_valid() and State {}.matches_book() }

pub spec fn State.could_call(self, id: CounterId, number: Number) -> Bool {
  @parties.row(number) is some(party) and party.status is :waiting and @handles(id, party)
}

// Of the parties that a counter could call, none goes before this one.
pub spec fn State.is_next(
  self,
  id: CounterId,
  number: Number,
  policy: Policy,
  now: Moment,
) -> Bool {
  @could_call(id, number) and @parties.row(number) is some(party) and every other: Number {
    if @could_call(id, other) and @parties.row(other) is some(rival) {
      not queue.goes_before((other, rival), (number, party), policy, now)
    }
  }
}

// Whether this party's appointment is still to come, while a due one is waiting for this counter.
pub spec fn State.is_held_back(self, id: CounterId, number: Number, now: Moment) -> Bool {
  @parties.row(number)?.priority is some(:appointment(time))
    and time > now
    and any other: Number { @is_due_for(id, other, now) }
}

spec fn State.is_due_for(self, id: CounterId, number: Number, now: Moment) -> Bool {
  @could_call(id, number)
    and @parties.row(number)?.priority is some(:appointment(time))
    and time <= now
}
