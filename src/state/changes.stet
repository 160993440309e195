// Every way in which a command can change the office or the book.
part of state

// ## The date

// Empties the office on a new day, or yesterday's appointments would head the queue.
pub fn State.move_to(edit self, today: time.Date, day_end: Moment) {
  @check_date(today)
  if @is_stale(today) { @begin_day(today) }
  @day_end = day_end  // This can change during a day, if the machine's zone does.
}

// Empties the office and takes its date back to the machine's, if reception confirms that one.
pub fn State.go_back_to(edit self, today: time.Date, day_end: Moment, true_date: time.Date) {
  if today >= @day { fail Rejection.not_behind }
  if true_date != today { fail WrongDate { machine: today, queue: @day } }
  @begin_day(today)
  @day_end = day_end
}

fn State.begin_day(edit self, today: time.Date) {
  if @parties.size() > 0 {
    @unlogged.push(Removal { queue_date: @day, machine_date: today, parties: @entries() })
  }

  @day = today
  @last_number = 0
  @last_to_leave = none
  @parties.clear()
  @counters.clear()
}

// ## Counters

// A clerk may sign in to their own counter again, to resume after a dropped connection or to change
// its services.
pub fn State.sign_in(edit self, clerk: Str, id: CounterId, services: List<Service>) {
  if @counters.get(id) is some(current) and current.clerk != clerk { fail Rejection.taken }
  if @counter_of(clerk) is some(own) and own != id { fail Rejection.signed_in }

  counter = Counter { clerk, services }
  if @party_at(id) is some((_, party)) and not counter.can_serve(party.members) {
    fail Rejection.busy
  }

  @counters.put(id, counter)
}

// A clerk has to finish with their party first, or one that has been served would be called again.
pub fn State.sign_out(edit self, id: CounterId) {
  if @party_at(id) is not none { fail Rejection.busy }
  @counters.remove(id)
}

// Closes a counter whose clerk has gone. Its party goes back to its place in the queue.
pub fn State.close(edit self, id: CounterId) {
  if not @counters.has(id) { fail Rejection.closed }
  if @party_at(id) is some((number, party)) {
    @parties.put(number, Party { ..party, status: :waiting })
  }

  @counters.remove(id)
}

// ## At a counter

// Calls the next party to a counter. Returns none if it can serve nobody who is waiting.
pub fn State.call_next(edit self, id: CounterId, policy: Policy, now: Moment) -> Entry? {
  // An open counter that's free can always call.
  claim succeeds == ((old @counters).row(id) is not none and (old self).is_free(id))

  // The party was waiting, and this counter handles every need of every member.
  claim if succeeds and result is some((number, party)) {
    (old self).could_call(id, number)
      and (old @parties).row(number) is some(was)
      and party == Party { ..was, status: :called(id, 1) }
      and @parties.row(number) == party
      and @parties.differs_only_at(old @parties, number)
  }

  claim if succeeds and result is some((number, _)) { (old self).is_next(id, number, policy, now) }

  // A due appointment that this counter could call only waits for one that's due no later.
  claim if succeeds and result is some((_, party)) {
    every other: Number {
      if (old self).could_call(id, other)
          and (old @parties).row(other)?.priority is some(:appointment(time))
          and time <= now {
        party.priority is :appointment(called_time) and called_time <= time
      }
    }
  }

  // A clerk is only told that there's nobody if that's so.
  claim if succeeds and result is none {
    every other: Number { not (old self).could_call(id, other) }
  }

  (number, party) = try queue.next_for(@free_counter(id), @entries(), policy, now)
  (number, @call(id, number, party))
}

// Calls a party to a counter, out of turn.
pub fn State.call_number(
  edit self,
  id: CounterId,
  number: Number,
  policy: Policy,
  now: Moment,
) -> Party {
  spec before = old self

  // A free counter can call anyone who is waiting and whom it can serve, except that arriving early
  // never puts anyone ahead of a due appointment.
  claim succeeds
    == (before.is_free(id)
      and before.could_call(id, number)
      and not before.is_held_back(id, number, now))

  claim if succeeds {
    before.parties.row(number) is some(was)
      and result == Party { ..was, status: :called(id, 1) }
      and @parties.row(number) == result
      and @parties.differs_only_at(before.parties, number)
  }

  counter = @free_counter(id)
  party = @party(number)
  if party.status is not :waiting { fail Rejection.not_waiting }
  if not queue.may_take(counter, party, @entries(), policy, now) { fail Rejection.cannot_call }
  @call(id, number, party)
}

fn State.free_counter(self, id: CounterId) -> Counter {
  counter = @counters.get(id) else fail Rejection.closed
  if @party_at(id) is not none { fail Rejection.busy }
  counter
}

fn State.call(edit self, id: CounterId, number: Number, party: Party) -> Party {
  called = Party { ..party, status: :called(id, 1) }
  @parties.put(number, called)
  called
}

pub fn State.recall(edit self, id: CounterId, number: Number) -> Int {
  var party = @own_party(id, number)
  calls = party.recall()
  @parties.put(number, party)
  calls
}

pub fn State.serve(edit self, id: CounterId, number: Number, now: Moment) {
  var party = @own_party(id, number)
  party.serve(now)
  @parties.put(number, party)
}

pub fn State.finish(edit self, id: CounterId, number: Number) {
  party = @own_party(id, number)
  if party.status is not :serving(_, _) { fail Rejection.not_serving }
  if party.booking is some(reference) {
    booking = @bookings.get(reference) else panic("a booking stays while its party is here")
    @bookings.put(reference, Booking { ..booking, progress: :served })
  }

  @parties.remove(number)
}

// Returns when the party has to be back.
pub fn State.defer(
  edit self,
  id: CounterId,
  number: Number,
  reason: Deferral,
  policy: Policy,
  now: Moment,
) -> Moment {
  // The party keeps its priority while it's away, and has the whole grace period unless the day
  // ends.
  claim if succeeds {
    (old @parties).row(number) is some(was)
      and @parties.row(number) == Party { ..was, status: :away(reason, result) }
      and result >= min(now + policy.return_grace, old @day_end)
      and if was.priority is :appointment(time) {
        result >= min(time + policy.late_grace, old @day_end)
      }
  }

  var party = @own_party(id, number)
  deadline = policy.return_deadline(party.priority, now, @day_end)
  party.defer(reason, deadline)
  @parties.put(number, party)
  deadline
}

fn State.own_party(self, id: CounterId, number: Number) -> Party {
  party = @party(number)
  if party.counter() != id { fail Rejection.not_yours }
  party
}

// ## At reception

// Adds a party to the waiting room, and returns its number.
pub fn State.check_in(
  edit self,
  members: Members,
  priority: Priority,
  booking: Reference? = none,
) -> Number {
  if @parties.size() >= max_parties { fail Rejection.full }
  if booking is some(reference) {
    @bookings.put(reference, Booking { ..@booking(reference), progress: :checked_in })
  }

  @last_number += 1
  number = Number(@last_number)
  @parties.insert(number, Party { members, priority, booking })
  number
}

// Puts a deferred party back in the queue, and returns whether it was in time.
pub fn State.come_back(edit self, number: Number, now: Moment) -> Bool {
  // A party that's back by its deadline is always let in, and is waiting just as it was before.
  claim if (old @parties).row(number) is some(was) and was.status is :away(_, deadline) {
    succeeds
      and result == (now <= deadline)
      and if result { @parties.row(number) == Party { ..was, status: :waiting } }
  }

  var party = @party(number)
  is_in_time = party.come_back(now)
  @parties.put(number, party)
  is_in_time
}

// Removes a party that has given up. One that's at a counter is its clerk's to deal with.
pub fn State.leave(edit self, number: Number) {
  if @party(number).counter() is not none { fail Rejection.at_counter }
  @last_to_leave = number
  @parties.remove(number)
}

// ## The book

// A booking that's sent again is accepted, and changes nothing.
pub fn State.book(edit self, reference: Reference, booking: Booking) {
  if @bookings.get(reference) is some(existing) {
    if not existing.is_listed_like(booking) { fail Rejection.booked }
    return
  }

  if booking.date < @day { fail Rejection.past }
  if @bookings.count_by(it => it.date, booking.date) >= max_bookings_per_date {
    fail Rejection.full
  }

  if @bookings.size() >= max_bookings { @drop_first_booking() }
  @bookings.insert(reference, booking)
}

// Makes room in a full book, unless its first booking's date isn't past yet.
fn State.drop_first_booking(edit self) {
  [earliest] = @bookings.all_by(it => it.date).limit(1).values() else panic("the book is full")
  if earliest.date >= @day { fail Rejection.full }
  (reference, _) = @bookings_on(earliest.date)[0]
  @bookings.remove(reference)
}

pub fn State.cancel(edit self, reference: Reference) {
  if @booking(reference).progress is :served { fail Rejection.used }
  if @party_with(reference) is not none { fail Rejection.used }
  @bookings.remove(reference)
}
