// An office with no network or disk, for tests of the commands.
import time
import zone
import ./commands
import ./office { Office }
import ./policy { Policy }
import ./protocol
import ./queries
import ./rejection { Rejection, WrongDate }
import ./staff { Role }
import ./state { State }

pub const usual_policy = Policy {
  early_grace: 5m,
  late_grace: 10m,
  return_grace: 30m,
  family_head_start: 10m,
}

// No two of these are equal, so a test notices if one is used for another.
pub const uneven_policy = Policy {
  early_grace: 17m,
  late_grace: 3m,
  return_grace: 7m,
  family_head_start: 41m,
}

pub const all_services = "first+renewal+child+lost+urgent+collection"

pub data TestOffice {
  policy: Policy = usual_policy,
  state: State = State.new(),
  now: Moment = Moment.epoch() + 9h,
  time_zone: zone.Zone = zone.Zone.new_utc(),
}

// Returns an empty office, at 09:00 on this date.
pub fn TestOffice.on(date: Str) -> TestOffice {
  var office = TestOffice {}
  office.set_date(date)
  office
}

// Leaves the time of day as it is.
pub fn TestOffice.set_date(edit self, date: Str) {
  @now += 24h * time.days_between(time.date(@now), time.Date.parse(date) else panic("not a date"))
}

pub fn TestOffice.set_time(edit self, time_of_day: Str) {
  @now = time.date(@now).at(time.TimeOfDay.parse(time_of_day) else panic("not a time"))
}

pub fn TestOffice.reception(edit self, line: Str) -> Text { @send(:reception, "rita", line) }

pub fn TestOffice.clerk(edit self, name: Str, line: Str) -> Text { @send(:clerk, name, line) }

// Runs a request by the server's own parser, commands and queries, and discards a rejected one's
// draft. There's no store, so the rules on saves don't run, and it goes by `now` with no need for
// `follow_clock`. There's no log either, so removals are just forgotten. Scenes test all of those.
fn TestOffice.send(edit self, role: Role, name: Str, line: Str) -> Text {
  office = Office { policy: @policy, time_zone: @time_zone }
  var draft = copy @state
  reply = {
    match protocol.parse(line, role) {
      :query(query) => queries.answer(draft, office, query, @now)
      :command(command) => commands.run(edit draft, office, name, command, @now)
    }
  } catch e {
    return match e {
      Rejection(reason) => "ERR {reason.name}"
      WrongDate(_) => "ERR date"
    }
  }

  _ = draft.take_unlogged()
  @state = draft
  reply
}

// As in a scene, the sender is "desk" for reception, or else a clerk's name.
fn TestOffice.send_from(edit self, sender: Str, line: Str) -> Text {
  if sender == "desk" { @reception(line) } else { @clerk(sender, line) }
}

// Sends each request, and checks its reply. A listing's lines are joined by " / ".
pub fn TestOffice.expect_replies(edit self, exchanges: [(Str, Str, Str)]) {
  for (sender, line, reply) in exchanges {
    expect (line, @send_from(sender, line).replace("\n", " / ")) == (line, reply)
  }
}

// Sends requests that only set a test up, and checks that each is accepted.
pub fn TestOffice.expect_accepted(edit self, sender: Str, lines: [Str]) {
  for line in lines { expect @send_from(sender, line).starts_with("OK") }
}

// Has reception send each request at its time of day.
pub fn TestOffice.check_in(edit self, arrivals: [(Str, Str)]) {
  for (time_of_day, line) in arrivals {
    @set_time(time_of_day)
    expect @reception(line).starts_with("OK")
  }
}

// Returns the order in which a counter with every service would call the waiting parties now.
pub fn TestOffice.calling_order(self) -> List<Int> {
  var office = copy self, order = List<Int>()
  expect office.clerk("zed", "SIGNIN 99 {all_services}") == "OK free"
  loop {
    reply = office.clerk("zed", "CALL")
    if reply == "OK none" { return order }
    number = reply.words().get(1)?.to_int() else panic("no number")
    for command in ["SERVE", "DONE"] { expect office.clerk("zed", "{command} {number}") == "OK" }
    order.push(number)
  }
}
