// A party is one person, or a family that's served together under one number.
import ./counters { CounterId }
import ./policy { Priority }
import ./rejection { Rejection }
import ./services { Members }

pub type Number = distinct Int

pub type Status =
  | waiting
  | called(counter: CounterId, calls: Int)
  | serving(counter: CounterId, since: Moment)

pub data Party { members: Members, priority: Priority, status: Status = :waiting }

pub fn Party.is_family(self) -> Bool { @members.size > 1 }

// Returns the counter that has the party, if one does.
pub fn Party.counter(self) -> CounterId? {
  match @status {
    :called(counter, _) | :serving(counter, _) => counter
    :waiting => none
  }
}

// Returns how many times the party has now been called.
pub fn Party.recall(edit self) -> Int {
  :called(counter, calls) = @status else fail Rejection.serving
  @status = :called(counter, calls + 1)
  calls + 1
}

pub fn Party.serve(edit self, now: Moment) {
  :called(counter, _) = @status else fail Rejection.serving
  @status = :serving(counter, now)
}
