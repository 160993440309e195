// The saved state of the office, and how to look things up in it. Its parts have the changes that
// commands make, the rules that every saved change has to keep, and the terms that claims use.
import time
import server/saved_state
import server/store
import ./bookings { Booking, Reference }
import ./counters { Counter, CounterId }
import ./parties { Deferral, Number, Party }
import ./policy { Policy, Priority }
import ./queue { Entry }
import ./rejection { Rejection, WrongDate }
import ./removals { Removal }
import ./services { Members, Service }

part state/changes, state/rules, state/terms

pub const max_parties = 1_000
pub const max_bookings = 20_000
pub const max_bookings_per_date = 500

pub type State {
  // The office and the book.
  pub readonly day: time.Date = time.Date { year: 1970, month: 1, day: 1 },
  pub readonly day_end: Moment = Moment.epoch() + 24h - 1ms,  // The rules don't know the zone.
  pub readonly last_number: Int = 0,
  pub readonly parties: store.Table<Number, Party> = store.Table(),
  pub readonly counters: store.Table<CounterId, Counter> = store.Table(),
  pub readonly bookings: store.Table<Reference, Booking, store.InMemory, BookingIndexes> =
    store.Table(),

  // These only serve the rules on saves, which see nothing of a command but the state it leaves.
  pub readonly clock_lag: Duration = 0s,       // See "The time that a command goes by", below.
  pub readonly last_to_leave: Number? = none,  // This lets them tell leaving from being lost.

  // This only serves the log. It's saved so that a crash can't skip the lines.
  pub readonly unlogged: List<Removal> = [],
}

pub data BookingIndexes { date: store.Index<time.Date> }

pub BookingIndexes is store.Indexes<Reference, Booking> {
  fn add_keys(edit self, _reference: Reference, booking: Booking) { @date.add(booking.date) }
}

pub State is store.Tables

pub const database = saved_state.Database<State>.new()

pub fn State.new() -> State { State {} }

// ## Lookups

pub fn State.is_stale(self, today: time.Date) -> Bool { today > @day }

// Fails if the machine's date is behind the queue's, since there's no telling which one is true.
pub fn State.check_date(self, today: time.Date) {
  if today < @day { fail WrongDate { machine: today, queue: @day } }
}

// Returns whether the office is as it is when a day begins.
pub fn State.is_empty(self) -> Bool {
  @parties.size() == 0 and @counters.size() == 0 and @last_number == 0 and @last_to_leave is none
}

// Returns everyone in order of number, which the log, QUEUE and `estimate.wait_for` rely on.
pub fn State.entries(self) -> List<Entry> { @parties.all().to_list() }

// As a claim on `entries` itself, this would swamp the proof of `calls_fairly`.
pub proof fn entries_are_in_order(state: State) {
  claim every i in 1..state.entries().size { state.entries()[i - 1].0 < state.entries()[i].0 }
}

pub fn State.party(self, number: Number) -> Party {
  @parties.get(number) else fail Rejection.missing
}

pub fn State.party_at(self, id: CounterId) -> Entry? {
  claim if result is some((number, party)) {
    @parties.row(number) == party and party.counter() == id
  } else {
    @is_free(id)
  }

  @entries().first_where(((_, party)) => party.counter() == id)
}

pub fn State.open_counters(self) -> List<(CounterId, Counter)> { @counters.all().to_list() }

pub fn State.counter_of(self, clerk: Str) -> CounterId? {
  claim if result is some(id) {
    @counters.row(id) is some(counter) and counter.clerk == clerk
  } else {
    every id: CounterId {
      if @counters.row(id) is some(counter) { counter.clerk != clerk }
    }
  }

  (id, _) = try @open_counters().first_where(((_, counter)) => counter.clerk == clerk)
  id
}

pub fn State.booking(self, reference: Reference) -> Booking {
  @bookings.get(reference) else fail Rejection.missing
}

pub fn State.party_with(self, reference: Reference) -> Number? {
  claim if result is some(number) {
    @parties.row(number)?.booking == reference
  } else {
    every number: Number { @parties.row(number)?.booking != reference }
  }

  queue.party_with(reference, @entries())
}

// Returns a date's bookings in the book's order, which is by time and then by reference.
pub fn State.bookings_on(self, date: time.Date) -> List<(Reference, Booking)> {
  claim every (reference, booking) in result {
    @bookings.row(reference) == booking and booking.date == date
  }

  @bookings.all_with_key(it => it.date, date).to_list().sorted_by(((_, booking)) => booking.time)
}

// ## The time that a command goes by
//
// A command goes by the machine's clock, as a query does, and the rules on saves have to judge it
// by the same time. But they're only given the store's own time, which stands still if the clock
// goes back by under a minute. So before each command, talk.stet has `follow_clock` save how far
// the clock lags the store, and the rules take that off again with `command_time`. A command that
// edited the lag could excuse itself from them, so `commands.run` claims that none does.

// Returns the time to give the command.
pub fn State.follow_clock(edit self, clock: Moment, store_time: Moment) -> Moment {
  now = min(clock, store_time)
  @clock_lag = store_time - now
  now
}

// Returns the time that the command was given.
fn State.command_time(self, store_time: Moment) -> Moment { store_time - @clock_lag }

// ## The log

pub fn State.take_unlogged(edit self) -> List<Removal> {
  // This is the only change that isn't a command, and it leaves the office and the book alone.
  claim result == old @unlogged and identical(self, State { ..old self, unlogged: [] })

  replace(edit @unlogged, [])
}
