// A party is one person, or a family that's served together under one number.
import ./counters { CounterId }
import ./services { Members }

pub type Number = distinct Int

pub type Status = waiting | called(counter: CounterId, calls: Int)

pub data Party { members: Members, status: Status = :waiting }

// Returns the counter that has the party, if one does.
pub fn Party.counter(self) -> CounterId? {
  match @status {
    :called(counter, _) => counter
    :waiting => none
  }
}
