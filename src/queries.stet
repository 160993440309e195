// The requests that only read. They don't need the disk, so they work while it's failing.
import ./estimate
import ./explain
import ./office { Office }
import ./protocol { Query }
import ./state { State }

pub fn answer(saved: State, office: Office, query: Query, now: Moment) -> Text {
  today = office.date(now)
  if query is not :list { saved.check_date(today) }

  // Until the day's first command, the office that's saved is an earlier day's. Only its book still
  // counts.
  state = if saved.is_stale(today) { State.new() } else { saved }
  match query {
    :list => listing(explain.everyone(state, office, now))
    :explain(number) => listing(explain.position(state, number, office, now))
    :estimate(number) => {
      wait = estimate.wait_for(state, number, office, now)
      "OK {wait.round_up(1m) / 1m}"
    }
    :bookings(date) => listing(explain.book(saved.bookings_on(date else today), state, office, now))
  }
}

fn listing(lines: [Text]) -> Text {
  var reply = "OK {lines.size}"
  for line in lines { reply.add("\n{line}") }
  reply
}
