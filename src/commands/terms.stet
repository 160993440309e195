// The terms in which claims speak of commands. None of this runs.
part of commands

// Whether each party that has changed is one that this command may change.
spec fn spares_others(command: Command, own: CounterId?, before: State, after: State) -> Bool {
  opaque
  every number: Number {
    if before.parties.row(number) is some(was) and after.parties.row(number) != was {
      may_change(command, own, number, was, after.parties.row(number))
    }
  }
}

// Whether this command may change party `number` from `was` to `party`, which is none if it has
// gone. `own` is the caller's counter.
spec fn may_change(
  command: Command,
  own: CounterId?,
  number: Number,
  was: Party,
  party: Party?,
) -> Bool {
  is_callers = own is not none and was.counter() == own
  match command {
    :clerk(:sign_in(_, _) | :sign_out) | :reception(:check_in(_, _)) | :new_day(_) => false
    :reception(:book(_, _) | :arrive(_, _) | :cancel(_)) => false
    :clerk(:call) => was.status is :waiting and own is not none and party?.counter() == own
    :clerk(:call_number(named)) => named == number
      and was.status is :waiting
      and own is some(id)
      and party == Party { ..was, status: :called(id, 1) }
    :clerk(:recall(named) | :serve(named) | :defer(named, _)) =>
      named == number and is_callers and party is not none
    :clerk(:finish(named)) => named == number and is_callers and party is none
    :reception(:come_back(named)) =>
      named == number and was.status is :away(_, _) and party is not none
    :reception(:leave(named)) => named == number and was.counter() is none and party is none
    :reception(:close(id)) => was.counter() == id and party == Party { ..was, status: :waiting }
  }
}

// Whether this command may change counter `id` from `was` to `counter`. None means closed.
spec fn may_change_counter(
  command: Command,
  caller: Str,
  id: CounterId,
  was: Counter?,
  counter: Counter?,
) -> Bool {
  is_callers = was is some(open) and open.clerk == caller
  match command {
    :clerk(:sign_in(named, _)) => named == id and (was is none or is_callers)
    :clerk(:sign_out) => is_callers and counter is none
    :reception(:close(named)) => named == id and counter is none
    else => false
  }
}

// Whether plain CALL took the next party that this counter could serve, if any, and replied so.
spec fn is_right_call(
  before: State,
  after: State,
  id: CounterId,
  policy: Policy,
  now: Moment,
  reply: Str,
) -> Bool {
  if reply == "OK none" {
    every number: Number { not before.could_call(id, number) }
  } else {
    any number: Number {
      before.is_next(id, number, policy, now)
        and after.parties.row(number) is some(party)
        and party.status == :called(id, 1)
        and reply == call_reply(number, party)
    }
  }
}

// Whether each booking that has changed is one that this command may change.
spec fn spares_bookings(command: Command, before: State, after: State) -> Bool {
  opaque
  every reference: Reference {
    match (before.bookings.row(reference), after.bookings.row(reference)) {
      (none, none) => true
      (none, some(_)) => command is :reception(:book(named, _)) and named == reference
      (some(was), none) => command == :reception(:cancel(reference))
        or (command is :reception(:book(named, _))
          and before.bookings.row(named) is none
          and before.bookings.size() >= 20_000
          and was.date < after.day)
      (some(was), some(booking)) => booking == was or match command {
        :reception(:arrive(named, _)) => named == reference
          and booking == Booking { ..was, progress: :checked_in }
        :clerk(:finish(number)) => before.parties.row(number)?.booking == reference
          and booking == Booking { ..was, progress: :served }
        else => false
      }
    }
  }
}
