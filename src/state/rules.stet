// The rules on every saved change, and their checks. These don't call the code that makes the
// changes, so that a slip there isn't repeated here.
part of state

pub State is saved_state.Stored {
  // This runs after every change, and nothing is saved if a rule is broken.
  fn rules(before: State, after: State, edit tx: saved_state.Tx) {
    now = after.command_time(tx.now)

    kept_counter = tx.keeps_rule(
      "a party that's at one counter isn't called to another",
      every_edit(before, after, (was, party) => stays_at_counter(was, party)),
    )
    proved require kept_counter

    kept_order = tx.keeps_rule(
      "no early arrival is called ahead of a due appointment that the counter could serve",
      calls_fairly(before, after, now),
    )
    proved require kept_order

    kept_priority = tx.keeps_rule(
      "a party keeps its priority, unless it's back after its deadline and so counts from now",
      every_edit(before, after, (was, party) => keeps_priority(was, party, now)),
    )
    proved require kept_priority

    kept_deadline = tx.keeps_rule(
      "a deadline is set at a counter, isn't already past, and doesn't move",
      every_edit(before, after, (was, party) => keeps_deadline(was, party, now)),
    )
    proved require kept_deadline

    kept_appointment = tx.keeps_rule(
      "a deadline isn't before the party's appointment, unless the day ends first",
      after.parties.all_changes(before.parties, (_, _, new_party) => {
        party = new_party else return true
        waits_for_appointment(party, after.day_end)
      }),
    )
    proved require kept_appointment

    kept_members = tx.keeps_rule(
      "a party's members and their needs don't change",
      every_edit(before, after, (was, party) => party.members == was.members),
    )
    proved require kept_members

    kept_parties =
      tx.keeps_rule("a party only goes by being served or by leaving", loses_nobody(before, after))
    proved require kept_parties

    kept_numbers =
      tx.keeps_rule("no number is given twice in a day", gives_new_numbers(before, after))
    proved require kept_numbers

    kept_day = tx.keeps_rule(
      "the date only goes back if the office is left empty, as it is by NEWDAY",
      after.day >= before.day or after.is_empty(),
    )
    proved require kept_day

    kept_bookings = tx.keeps_rule(
      "a booking keeps its date, time and members, and stays served until its date is past",
      after.bookings.all_changes(before.bookings, (_, old_booking, booking) => {
        was = old_booking else return true
        keeps_booking(was, booking, after.day)
      }),
    )
    proved require kept_bookings

    kept_reference = tx.keeps_rule(
      "a party keeps the booking that it checked in with, and can't be given one later",
      every_edit(before, after, (was, party) => party.booking == was.booking),
    )
    proved require kept_reference

    kept_served =
      tx.keeps_rule("a party that has been served uses up its booking", marks_served(before, after))
    proved require kept_served

    if not tx.skips_proof {
      proved require if before.is_valid() { after.is_valid() }
      proved require if before.matches_book() { after.matches_book() }
    }
  }
}

// ## Parties that are edited
//
// These excuse only a later date, whose first change may check in another party under an old
// number. An earlier date needs no excuse, since the rule on dates lets it leave no party to check.

// Returns whether a rule holds of each party that was edited.
inline fn every_edit(before: State, after: State, rule: fn(Party, Party) -> Bool) -> Bool {
  after.day > before.day or after.parties.all_changes(before.parties, (_, old_party, new_party) => {
    (some(was), some(party)) = (old_party, new_party) else return true
    rule(was, party)
  })
}

fn stays_at_counter(was: Party, party: Party) -> Bool {
  if was.counter() is some(from) and party.counter() is some(to) { from == to } else { true }
}

// A party that comes to a counter was waiting, and if it's early, passes no due appointment. A new
// day begins with nobody waiting, so its first change can't call anyone.
fn calls_fairly(before: State, after: State, now: Moment) -> Bool {
  if after.day > before.day {
    return after.entries().all(((_, party)) => party.status is :waiting)
  }

  after.parties.all_changes(before.parties, (_, was, new_party) => {
    party = new_party else return true
    id = party.counter() else return true
    if was?.counter() is not none { return true }
    counter = after.counters.get(id) else return false
    was?.status is some(:waiting)
      and not before.entries().any(((_, other)) => passes_due_early(party, other, counter, now))
  })
}

// Returns whether `party` is early, and calling it to this counter would put it ahead of a due
// appointment. Others may pass one by CALL N.
fn passes_due_early(party: Party, other: Party, counter: Counter, now: Moment) -> Bool {
  :appointment(time) = other.priority else return false
  is_early = party.priority is :appointment(own_time) and own_time > now
  is_early and other.status is :waiting and time <= now and counter.can_serve(other.members)
}

fn keeps_priority(was: Party, party: Party, now: Moment) -> Bool {
  is_overdue = was.status is :away(_, deadline) and now > deadline
  if is_overdue and party.status is not :away(_, _) {
    party.priority == :walk_in(:returned_late, now)
  } else {
    party.priority == was.priority
  }
}

// The grace periods aren't saved, so this can't check their length. The claims on `State.defer` do.
fn keeps_deadline(was: Party, party: Party, now: Moment) -> Bool {
  :away(_, deadline) = party.status else return true
  match was.status {
    :away(_, old_deadline) => deadline == old_deadline
    :called(_, _) | :serving(_, _) => deadline >= now
    :waiting => false
  }
}

// ## Parties that come and go
//
// These excuse an earlier date as well as a later one, since NEWDAY removes everyone and starts the
// numbers again, just as midnight does.

fn loses_nobody(before: State, after: State) -> Bool {
  after.day != before.day or after.parties.all_changes(before.parties, (number, was, party) => {
    (some(gone), none) = (was, party) else return true
    match gone.status {
      :serving(_, _) => true
      :called(_, _) => false
      :waiting | :away(_, _) => after.last_to_leave == number
    }
  })
}

fn gives_new_numbers(before: State, after: State) -> Bool {
  if after.day != before.day { return true }
  after.last_number >= before.last_number
    and after.parties.all_changes(before.parties, (number, was, _) => {
      was is not none or before.last_number < Int(number) <= after.last_number
    })
}

fn marks_served(before: State, after: State) -> Bool {
  after.day != before.day or after.parties.all_changes(before.parties, (_, was, party) => {
    (some(gone), none) = (was, party) else return true
    (:serving(_, _), some(reference)) = (gone.status, gone.booking) else return true
    after.bookings.get(reference)?.progress is some(:served)
  })
}

// ## Checks that hold whatever the date does

// An appointment can be after the day's end, if its time is skipped or the zone has been changed.
fn waits_for_appointment(party: Party, day_end: Moment) -> Bool {
  (:away(_, deadline), :appointment(time)) = (party.status, party.priority) else return true
  deadline >= min(time, day_end)
}

// `edited` is none if the booking has gone. The claims on `commands.run` say when else it may go.
fn keeps_booking(was: Booking, edited: Booking?, today: time.Date) -> Bool {
  booking = edited else return was.progress is not :served or was.date < today
  is_backward = was.progress is :served or booking.progress is :booked
  booking == was or (not is_backward and booking == Booking { ..was, progress: booking.progress })
}
