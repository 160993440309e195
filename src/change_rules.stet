// How one saved change may edit a party or a booking, for `State.rules`. These don't call the code
// that makes the edits, so that a slip there isn't repeated here.
import time
import ./bookings { Booking }
import ./counters { Counter }
import ./parties { Party }

pub fn stays_at_counter(was: Party, party: Party) -> Bool {
  if was.counter() is some(from) and party.counter() is some(to) { from == to } else { true }
}

// Returns whether `party` is early, and calling it to this counter would put it ahead of a due
// appointment. Others may pass one by CALL N.
pub fn passes_due_early(party: Party, other: Party, counter: Counter, now: Moment) -> Bool {
  :appointment(time) = other.priority else return false
  is_early = party.priority is :appointment(own_time) and own_time > now
  is_early and other.status is :waiting and time <= now and counter.can_serve(other.members)
}

pub fn keeps_priority(was: Party, party: Party, now: Moment) -> Bool {
  is_overdue = was.status is :away(_, deadline) and now > deadline
  if is_overdue and party.status is not :away(_, _) {
    party.priority == :walk_in(:returned_late, now)
  } else {
    party.priority == was.priority
  }
}

// The grace periods aren't saved, so this can't check their length. The claims on `State.defer` do.
pub fn keeps_deadline(was: Party, party: Party, now: Moment) -> Bool {
  :away(_, deadline) = party.status else return true
  match was.status {
    :away(_, old_deadline) => deadline == old_deadline
    :called(_, _) | :serving(_, _) => deadline >= now
    :waiting => false
  }
}

// An appointment can be after the day's end, if its time is skipped or the zone has been changed.
pub fn waits_for_appointment(party: Party, day_end: Moment) -> Bool {
  (:away(_, deadline), :appointment(time)) = (party.status, party.priority) else return true
  deadline >= min(time, day_end)
}

// `edited` is none if the booking has gone. The claims on `commands.run` say when else it may go.
pub fn keeps_booking(was: Booking, edited: Booking?, today: time.Date) -> Bool {
  booking = edited else return was.progress is not :served or was.date < today
  is_backward = was.progress is :served or booking.progress is :booked
  booking == was or (not is_backward and booking == Booking { ..was, progress: booking.progress })
}
