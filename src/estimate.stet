// Estimates a wait by playing the queue forward, with the same choice that CALL makes. It supposes
// that today's expected bookings come on time, that nobody else arrives or returns, and that the
// open counters stay open and take no breaks.
import ./counters { Counter, CounterId }
import ./office { Office }
import ./parties { Number, Party }
import ./queue
import ./rejection { Rejection }
import ./services { usual_time }
import ./state { State }

// How much longer a visit that has overrun is expected to take.
const overrun_time = 1m

data Forecast {
  counter: Counter,
  free_at: Moment,
  // It can serve nobody who is waiting with a lower number. Without this, each idle counter would
  // look through the whole room whenever a booking came.
  first_number: Number = Number(1),
}

data Arrival { time: Moment, number: Number, party: Party }

// Returns how long it will be until a waiting party is called.
pub fn wait_for(state: State, number: Number, office: Office, now: Moment) -> Duration {
  if state.party(number).status is not :waiting { fail Rejection.not_waiting }

  var entries = state.entries()  // These stay in order of their numbers.
  var coming = expected_arrivals(state, office, now)
  var forecasts = state.open_counters()
    .map(((id, counter)) => Forecast { counter, free_at: free_at(state, id, now) })
  while forecasts.find_min_by(forecast => forecast.free_at) is some(first) {
    forecast = forecasts[first]
    while coming.first() is some(arrival) and arrival.time <= forecast.free_at {
      entries.push((arrival.number, arrival.party))
      _ = coming.remove(0)
    }

    from = entries.partition_point(((other, _)) => other < forecast.first_number)
    next_entry = queue.next_for(forecast.counter, entries[from..], office.policy, forecast.free_at)
    (next, party) = next_entry else {
      if coming.first_where(it => forecast.counter.can_serve(it.party.members)) is some(awaited) {
        forecasts[first].free_at = awaited.time
        forecasts[first].first_number = awaited.number
      } else {
        _ = forecasts.remove(first)
      }

      continue
    }

    if next == number { return forecast.free_at - now }
    forecasts[first].free_at += usual_time(party.members)
    entries.retain(((other, _)) => other != next)
  }

  fail Rejection.no_counter
}

// Returns the parties that today's expected bookings would be, numbered in the order that they'd
// come. A clock change can make that differ from the book's.
fn expected_arrivals(state: State, office: Office, now: Moment) -> List<Arrival> {
  expected = state.bookings_on(state.day)
    .filter(((_, booking)) => booking.standing(none, office, now) is :expected)
    .map(((_, booking)) => (office.today_at(booking.time, now), copy booking.members))
    .sorted_by(((time, _)) => time)
  var arrivals = List<Arrival>()
  for i, (time, members) in expected {
    party = Party { members, priority: :appointment(time) }
    arrivals.push(Arrival { time, number: Number(state.last_number + 1 + i), party })
  }

  arrivals
}

fn free_at(state: State, id: CounterId, now: Moment) -> Moment {
  (_, party) = state.party_at(id) else return now
  began = if party.status is :serving(_, since) { since } else { now }
  max(began + usual_time(party.members), now + overrun_time)
}
