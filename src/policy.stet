// The office's grace periods, and the priority that a party gets under them.

pub type Period = Duration where 0s <= it <= 12h, "must be from 0s to 12h"

// main.stet says what each one means.
pub data Policy {
  early_grace: Period,
  late_grace: Period,
  return_grace: Period,
  family_head_start: Period,
}

// Why a party is queuing with the walk-ins.
pub type WalkIn = no_appointment | missed_appointment | returned_late

pub type Priority = appointment(time: Moment) | walk_in(reason: WalkIn, since: Moment)

pub fn Policy.priority_on_arrival(self, appointment: Moment?, now: Moment) -> Priority {
  // An appointment counts however early its party is, and until its grace period has ended.
  claim if appointment is some(time) and now <= time + @late_grace {
    result == :appointment(time)
  } else {
    result is :walk_in(_, since) and since == now
  }

  time = appointment else return :walk_in(:no_appointment, now)
  if now > time + @late_grace { :walk_in(:missed_appointment, now) } else { :appointment(time) }
}

// Returns the last moment at which a party that's sent away now can come back to its place.
// `day_end` is the last one before the office is emptied.
pub fn Policy.return_deadline(self, priority: Priority, now: Moment, day_end: Moment) -> Moment {
  claim now <= result <= max(now, day_end)
  claim result >= min(now + @return_grace, day_end)

  // Being called early never costs a party an appointment that it could still have arrived for.
  claim if priority is :appointment(time) { result >= min(time + @late_grace, day_end) }

  // It's no later than those two need.
  claim result <= now + @return_grace
    or (priority is :appointment(time) and result <= time + @late_grace)

  grace_end = match priority {
    :appointment(time) => max(now + @return_grace, time + @late_grace)
    :walk_in(_, _) => now + @return_grace
  }

  // The day's end can be past if the clocks went back across midnight.
  min(grace_end, max(now, day_end))
}
