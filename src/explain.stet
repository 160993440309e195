// Tells reception where parties stand, and why.
import ./bookings { Booking, Reference, Standing }
import ./office { Office }
import ./parties { Number, Party }
import ./queue { Band, Entry }
import ./services { members_text }
import ./state { State }

// Returns a line for each party: those at counters, those waiting in order, and those away.
pub fn everyone(state: State, office: Office, now: Moment) -> List<Text> {
  entries = state.entries()
  at_counters = entries.filter(((_, party)) => party.counter() is not none)
  away = entries.filter(((_, party)) => party.status is :away(_, _))
  (at_counters + queue.in_order(entries, office.policy, now) + away).map(((number, party)) => {
    "{number} {status_words(party, office, now)} {members_text(party.members)}"
  })
}

fn status_words(party: Party, office: Office, now: Moment) -> Text {
  match party.status {
    :waiting => "waiting {queue.band(party, office.policy, now).name}"
    :called(counter, _) => "called {counter}"
    :serving(counter, _) => "serving {counter}"
    :away(_, deadline) => "away {office.clock_text(deadline)}"
  }
}

// Returns a line for each of these bookings. `state` says who is in the office.
pub fn book(page: [(Reference, Booking)], state: State, office: Office, now: Moment) -> List<Text> {
  entries = state.entries()
  page.map(((reference, booking)) => {
    standing = standing_among(entries, reference, booking, office, now)
    "{reference} {booking.clock_text()} {standing_words(standing)} {members_text(booking.members)}"
  })
}

fn standing_among(
  entries: [Entry],
  reference: Reference,
  booking: Booking,
  office: Office,
  now: Moment,
) -> Standing {
  // "here N" names the booking's own party, and a booking whose party is here hasn't "left".
  claim if result is :here(named) {
    any (number, party) in entries { number == named and party.booking == reference }
  }

  claim if booking.progress is :checked_in
      and any (_, party) in entries { party.booking == reference } {
    result is :here(_)
  }

  booking.standing(queue.party_with(reference, entries), office, now)
}

fn standing_words(standing: Standing) -> Text {
  match standing {
    :expected => "expected"
    :missed => "missed"
    :here(number) => "here {number}"
    :served => "served"
    :left => "left"
  }
}

// Returns sentences that reception can read out.
pub fn position(state: State, number: Number, office: Office, now: Moment) -> List<Text> {
  party = state.party(number)
  match party.status {
    :waiting => {
      order = queue.in_order(state.entries(), office.policy, now)
      place = order.find_where(((other, _)) => other == number) else panic("it's waiting")
      [
        "Position {place + 1} of {order.size}.",
        priority_sentence(party, office, now),
        ahead_sentence(order[..place], office, now),
        counters_sentence(state, party),
      ]
    }
    :called(counter, calls) => ["Called to counter {counter}, {calls.with_noun("time", "times")}."]
    :serving(counter, since) => [
      "Being served at counter {counter} since {office.clock_text(since)}.",
    ]
    :away(reason, deadline) => [
      match reason {
        :photo => "Sent away for a photograph."
        :papers => "Sent away to fix their papers."
        :absent => "Didn't answer their call."
      },
      if now <= deadline {
        "Keeps their priority if back by {office.clock_text(deadline)}."
      } else {
        "Wasn't back by {office.clock_text(deadline)}, so will queue as a new walk-in."
      },
    ]
  }
}

fn priority_sentence(party: Party, office: Office, now: Moment) -> Text {
  queue_time = office.clock_text(queue.queue_time(party, office.policy))
  match queue.band(party, office.policy, now) {
    :due => "Their {queue_time} appointment is due, so goes before walk-ins."
    :nearly_due => "Their {queue_time} appointment is nearly due, so goes before walk-ins."
    :early => "Early for their {queue_time} appointment, so walk-ins go first for now."
    :walk_in => {
      :walk_in(reason, since) = party.priority else panic("it's in the walk-ins' band")
      time = office.clock_text(since)
      arrival: Text = match reason {
        :no_appointment => "Walked in at {time}."
        :missed_appointment =>
          "Came too late for their appointment, so queues as a walk-in from {time}."
        :returned_late => "Returned too late, so queues as a walk-in from {time}."
      }

      if party.is_family() { "{arrival} As a family, counts from {queue_time}." } else { arrival }
    }
  }
}

table band_noun(band: Band, is_one: Bool) -> Str {
  :due        | true  => "appointment that's due"
  :due        | false => "appointments that are due"
  :nearly_due | true  => "appointment that's nearly due"
  :nearly_due | false => "appointments that are nearly due"
  :walk_in    | true  => "walk-in"
  :walk_in    | false => "walk-ins"
  :early      | true  => "early arrival"
  :early      | false => "early arrivals"
}

fn ahead_sentence(ahead: [Entry], office: Office, now: Moment) -> Text {
  if ahead.is_empty() { return "Nobody is ahead." }

  var groups = List<Text>()
  for band in Band.all {
    count = ahead.count(((_, party)) => queue.band(party, office.policy, now) == band)
    if count > 0 { groups.push("{count} {band_noun(band, count == 1)}") }
  }

  "Ahead: {groups.join(", ")}."
}

fn counters_sentence(state: State, party: Party) -> Text {
  able = state.open_counters()
    .filter(((_, counter)) => counter.can_serve(party.members))
    .map(((id, _)) => "{id}")
  if able.is_empty() {
    return "No open counter handles all of {members_text(party.members)}."
  }

  "Can be served at counter {able.join(" or ")}."
}
