// The order of the queue, and whom a counter calls next.
import ./bookings { Reference }
import ./counters { Counter }
import ./parties { Number, Party }
import ./policy { Policy }

pub type Entry = (Number, Party)

// Returns the party that checked in with this booking.
pub fn party_with(reference: Reference, entries: [Entry]) -> Number? {
  claim if result is some(found) {
    any (number, party) in entries { number == found and party.booking == reference }
  } else {
    every (_, party) in entries { party.booking != reference }
  }

  (number, _) = try entries.first_where(((_, party)) => party.booking == reference)
  number
}

// Every party in one band goes before every party in the next.
pub type Band =
  | due         // Its appointment's time has come.
  | nearly_due  // Its appointment is no further off than the early grace period.
  | walk_in
  | early  // Its appointment is further off.

pub fn band(party: Party, policy: Policy, now: Moment) -> Band {
  match party.priority {
    :appointment(time) if time <= now => :due
    :appointment(time) if time <= now + policy.early_grace => :nearly_due
    :appointment(_) => :early
    :walk_in(_, _) => :walk_in
  }
}

// The time that orders a party within its band. A family gets a head start because fewer counters
// can serve it.
pub fn queue_time(party: Party, policy: Policy) -> Moment {
  match party.priority {
    :appointment(time) => time
    :walk_in(_, since) => if party.is_family() { since - policy.family_head_start } else { since }
  }
}

// The lowest goes first.
fn rank(entry: Entry, policy: Policy, now: Moment) -> (Int, Moment, Number) {
  (number, party) = entry
  (Int(band(party, policy, now)), queue_time(party, policy), number)
}

// The order that README.md gives, for claims. It uses none of the functions above, so that a slip
// in one of those isn't repeated here.
pub spec fn goes_before(first: Entry, second: Entry, policy: Policy, now: Moment) -> Bool {
  ((number, party), (other_number, other)) = (first, second)
  wins_tie = number < other_number
  match (party.priority, other.priority) {
    (:appointment(time), :appointment(other_time)) =>
      time < other_time or (time == other_time and wins_tie)
    (:appointment(time), :walk_in(_, _)) => time <= now + policy.early_grace
    (:walk_in(_, _), :appointment(other_time)) => other_time > now + policy.early_grace
    (:walk_in(_, since), :walk_in(_, other_since)) => {
      from = counts_from(party, since, policy)
      other_from = counts_from(other, other_since, policy)
      from < other_from or (from == other_from and wins_tie)
    }
  }
}

spec fn counts_from(party: Party, since: Moment, policy: Policy) -> Moment {
  if party.members.size >= 2 { since - policy.family_head_start } else { since }
}

// Returns the waiting parties, from first to last.
pub fn in_order(entries: [Entry], policy: Policy, now: Moment) -> List<Entry> {
  claim is_permutation(result, entries.filter(((_, party)) => party.status is :waiting))
  claim every later in 0..result.size {
    every earlier in 0..later { not goes_before(result[later], result[earlier], policy, now) }
  }

  entries
    .filter(((_, party)) => party.status is :waiting)
    .sorted_by(entry => rank(entry, policy, now))
}

// Returns the first waiting party that this counter can serve.
pub fn next_for(counter: Counter, entries: [Entry], policy: Policy, now: Moment) -> Entry? {
  claim (result is none) == every (_, party) in entries {
    not (party.status is :waiting and counter.can_serve(party.members))
  }

  claim if result is some(chosen) {
    entries.has(chosen) and every (number, party) in entries {
      if party.status is :waiting and counter.can_serve(party.members) {
        not goes_before((number, party), chosen, policy, now)
      }
    }
  }

  // Whatever the order is, it mustn't let anyone pass a due appointment.
  claim if result is some((_, chosen)) {
    every (_, other) in entries {
      if other.status is :waiting
          and counter.can_serve(other.members)
          and other.priority is :appointment(time)
          and time <= now {
        chosen.priority is :appointment(chosen_time) and chosen_time <= time
      }
    }
  }

  entries
    .filter(((_, party)) => party.status is :waiting and counter.can_serve(party.members))
    .min_by(entry => rank(entry, policy, now))
}

// Returns whether this counter may take a waiting party out of turn. Even then, arriving early
// mustn't put anyone ahead of a due appointment.
pub fn may_take(
  counter: Counter,
  party: Party,
  entries: [Entry],
  policy: Policy,
  now: Moment,
) -> Bool {
  if not counter.can_serve(party.members) { return false }
  if band(party, policy, now) is :due | :walk_in { return true }
  not entries.any(((_, other)) => {
    other.status is :waiting
      and band(other, policy, now) is :due
      and counter.can_serve(other.members)
  })
}
