// Chooses whom to call.
import ./counters { Counter }
import ./parties { Number, Party }

pub type Entry = (Number, Party)

// Returns the first waiting party that this counter can serve.
pub fn next_for(counter: Counter, entries: [Entry]) -> Entry? {
  entries
    .filter(((_, party)) => party.status is :waiting and counter.can_serve(party.members))
    .min_by(((number, _)) => number)
}
