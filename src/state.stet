// The saved state of the office, and every way to change it.
import server/saved_state
import server/store
import ./parties { Number, Party }
import ./rejection { Rejection }
import ./services { Members }

pub const max_parties = 1_000

pub type State {
  pub readonly last_number: Int = 0,
  pub readonly parties: store.Table<Number, Party> = store.Table(),
}

pub State is store.Tables

pub State is saved_state.Stored {
  fn rules(_before: State, _after: State, edit _tx: saved_state.Tx) {}
}

pub const database = saved_state.Database<State>.new()

// Adds a party to the waiting room, and returns its number.
pub fn State.check_in(edit self, members: Members) -> Number {
  if @parties.size() >= max_parties { fail Rejection.full }
  @last_number += 1
  number = Number(@last_number)
  @parties.insert(number, Party { members })
  number
}
