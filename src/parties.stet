// A party is one person, or a family that's served together under one number.
import ./bookings { Reference }
import ./counters { CounterId }
import ./policy { Priority }
import ./rejection { Rejection }
import ./services { Members }

pub type Number = distinct Int

// Why a party was sent away, or that it didn't answer its call.
pub type Deferral = photo | papers | absent

pub type Status =
  | waiting
  | called(counter: CounterId, calls: Int)
  | serving(counter: CounterId, since: Moment)
  | away(reason: Deferral, deadline: Moment)

pub data Party {
  members: Members,
  priority: Priority,
  status: Status = :waiting,
  booking: Reference? = none,  // This is only set by ARRIVE.
}

pub fn Party.is_family(self) -> Bool { @members.size > 1 }

// Returns the counter that has the party, if one does.
pub fn Party.counter(self) -> CounterId? {
  // The rules in state/rules.stet are written in terms of this function.
  claim if @status is :called(id, _) { result == id }
  claim if @status is :serving(id, _) { result == id }
  claim if @status is :waiting | :away(_, _) { result is none }

  match @status {
    :called(counter, _) | :serving(counter, _) => counter
    :waiting | :away(_, _) => none
  }
}

// Returns how many times the party has now been called.
pub fn Party.recall(edit self) -> Int {
  :called(counter, calls) = @status else fail Rejection.serving
  @status = :called(counter, calls + 1)
  calls + 1
}

pub fn Party.serve(edit self, now: Moment) {
  :called(counter, _) = @status else fail Rejection.serving
  @status = :serving(counter, now)
}

// Sends the party away from its counter.
pub fn Party.defer(edit self, reason: Deferral, deadline: Moment) {
  if reason is :absent {
    :called(_, calls) = @status else fail Rejection.serving
    if calls < 2 { fail Rejection.recall_first }
  }

  @status = :away(reason, deadline)
}

// Returns whether the party was in time.
pub fn Party.come_back(edit self, now: Moment) -> Bool {
  :away(_, deadline) = @status else fail Rejection.not_away
  is_in_time = now <= deadline
  if not is_in_time { @priority = :walk_in(:returned_late, now) }
  @status = :waiting
  is_in_time
}
