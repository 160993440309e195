// Estimates a wait by playing the queue forward, with the same choice that CALL makes. It supposes
// that nobody else arrives or returns, and that the open counters stay open and take no breaks.
import ./counters { Counter, CounterId }
import ./parties { Number }
import ./policy { Policy }
import ./queue
import ./rejection { Rejection }
import ./services { usual_time }
import ./state { State }

// How much longer a visit that has overrun is expected to take.
const overrun_time = 1m

data Forecast { counter: Counter, free_at: Moment }

// Returns how long it will be until a waiting party is called.
pub fn wait_for(state: State, number: Number, policy: Policy, now: Moment) -> Duration {
  if state.party(number).status is not :waiting { fail Rejection.not_waiting }

  var entries = state.entries()
  var forecasts = state.open_counters()
    .map(((id, counter)) => Forecast { counter, free_at: free_at(state, id, now) })
  while forecasts.find_min_by(forecast => forecast.free_at) is some(first) {
    forecast = forecasts[first]
    (next, party) = queue.next_for(forecast.counter, entries, policy, forecast.free_at) else {
      _ = forecasts.remove(first)
      continue
    }

    if next == number { return forecast.free_at - now }
    forecasts[first].free_at += usual_time(party.members)
    entries.retain(((other, _)) => other != next)
  }

  fail Rejection.no_counter
}

fn free_at(state: State, id: CounterId, now: Moment) -> Moment {
  (_, party) = state.party_at(id) else return now
  began = if party.status is :serving(_, since) { since } else { now }
  max(began + usual_time(party.members), now + overrun_time)
}
