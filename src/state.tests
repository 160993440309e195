// These tests break each rule in `State.rules` on purpose, which the commands never do.

import ./bookings { Progress }
import ./parties { Status }
import ./services { Member }

const booked = Moment.epoch() + 9h
const deadline = Moment.epoch() + 10h
const away = Status.away(:photo, deadline)

// Returns an office that has just party 1, which has an appointment.
fn office_with(status: Status) -> State {
  var state = State.new()
  number = state.check_in([Member { needs: [:lost] }], :appointment(booked))
  expect state.parties.update(number, party => { party.status = status })
  state
}

// Returns whether the rules let this change be saved, at this time.
fn allows(before: State, now: Moment, change: fn(edit State)) -> Bool {
  var after = copy before, tx = saved_state.fake_tx("", now)
  change(edit after)
  saved_state.run_rules(before, after, edit tx)
  tx.broken_rule is none
}

// Returns whether the rules let a party with this status be edited so, at this time.
fn is_allowed(status: Status, now: Moment, make_edit: fn(edit Party)) -> Bool {
  allows(office_with(status), now, state => {
    expect state.parties.update(Number(1), party => make_edit(edit party))
  })
}

test "a party can't be called away from a counter" {
  status: Status = each(Status.called(1, 1), Status.serving(1, deadline))
  expect is_allowed(status, deadline, party => { party.status = :called(1, 2) })
  expect not is_allowed(status, deadline, party => { party.status = :called(2, 1) })
}

// Returns whether a counter with this service may call a new party, while party 1 has this status.
fn may_call(priority: Priority, service: Service, status: Status, now: Moment) -> Bool {
  var before = office_with(status)
  before.sign_in("ann", 1, [service])
  number = before.check_in([Member { needs: [service] }], priority)
  allows(before, now, state => {
    expect state.parties.update(number, party => { party.status = :called(1, 1) })
  })
}

test "no early arrival can be called ahead of a due appointment that's waiting for that counter" {
  (behind, is_early) = each(
    (Priority.appointment(booked + 1ms), true),
    (Priority.appointment(booked + 2h), true),
    (Priority.walk_in(:no_appointment, booked - 2h), false),
  )
  expect may_call(behind, :lost, :waiting, booked) == not is_early
  expect may_call(behind, :lost, :waiting, booked + 2h)
  expect may_call(behind, :lost, :waiting, booked - 1ms)
  expect may_call(behind, :first, :waiting, booked)
  expect may_call(behind, :lost, away, booked)
  expect may_call(:appointment(booked), :lost, :waiting, booked)
}

test "a party can't get to a counter without waiting, even on a new day" {
  var before = office_with(away)
  before.sign_in("ann", 1, [:lost])
  called = Party { ..before.party(Number(1)), status: :called(1, 1) }
  expect not allows(before, booked, state => state.parties.put(Number(1), called))
  expect not allows(before, booked, state => {
    state.last_number = 2
    state.parties.put(Number(2), called)
  })

  expect not allows(before, booked + 24h, state => {
    state.day = time.date(booked + 24h)
    state.parties.put(Number(1), called)
  })
}

// Returns whether the rules let a party with this status be waiting with this priority.
fn may_wait_with(priority: Priority, status: Status, now: Moment) -> Bool {
  is_allowed(status, now, party => { party = Party { ..party, priority, status: :waiting } })
}

test "a party can't lose its priority unless it's away past its deadline" {
  late = deadline + 1ms
  expect may_wait_with(:walk_in(:returned_late, late), away, late)
  expect may_wait_with(:appointment(booked), away, deadline)
  expect not may_wait_with(:walk_in(:returned_late, deadline), away, deadline)
  expect not may_wait_with(:walk_in(:returned_late, late), :waiting, late)
}

test "a party that's back late counts from now, and from no other time" {
  late = deadline + 1ms
  priority: Priority = each(
    Priority.appointment(booked - 1h),
    Priority.appointment(booked),
    Priority.walk_in(:returned_late, late - 1ms),
    Priority.walk_in(:returned_late, late + 1ms),
  )
  expect not may_wait_with(priority, away, late)
  expect not is_allowed(away, late, party => { party.priority = :walk_in(:returned_late, late) })
}

test "the rules go by the clock, if that's behind the store's time" {
  (clock, is_saved) = each((deadline, true), (deadline + 1ms, false), (deadline + 1m, false))
  store_time = deadline + 30s
  expect is_saved == allows(office_with(away), store_time, state => {
    _ = state.follow_clock(clock, store_time)
    expect state.parties.update(Number(1), party => { party.status = :waiting })
  })
}

test "a deadline can't move" {
  expect not is_allowed(away, booked, party => {
    party.status = :away(:photo, deadline + each(-1ms, 1ms))
  })
}

test "only a party at a counter can be sent away, and not with a deadline that it can't meet" {
  status: Status = each(Status.called(1, 1), Status.serving(1, booked))
  expect is_allowed(status, deadline, party => { party.status = away })
  expect not is_allowed(:waiting, deadline, party => { party.status = away })
  expect not is_allowed(status, deadline + 1ms, party => { party.status = away })
}

test "a party can't be given a deadline that's before its appointment" {
  status: Status = each(Status.called(1, 1), Status.serving(1, booked - 1h))
  expect is_allowed(status, booked - 1h, party => { party.status = :away(:photo, booked) })
  expect not is_allowed(status, booked - 1h, party => {
    party.status = :away(:photo, booked - 1ms)
  })
}

test "a deadline can be before an appointment only at the day's end, even for a new party" {
  before = office_with(:called(1, 1))
  number = Number(each(1, 2))
  (day_end, is_saved) = each((booked - 1h, true), (booked - 1h + 1ms, false), (booked, false))
  party = Party { ..before.party(Number(1)), status: :away(:photo, booked - 1h) }
  expect is_saved == allows(before, booked - 2h, state => {
    state.day_end = day_end
    state.last_number = 2
    state.parties.put(number, party)
  })
}

test "a party's members and needs can't change" {
  status: Status = each(Status.waiting, Status.called(1, 1), away)
  expect not is_allowed(status, booked, party => party.members.push(Member { needs: [:lost] }))
  expect not is_allowed(status, booked, party => { party.members = [Member { needs: [:first] }] })
}

test "a party can't vanish, unless it has been served or has left" {
  expect allows(office_with(:serving(1, booked)), booked, state => state.parties.remove(Number(1)))

  status: Status = each(Status.waiting, Status.called(1, 1), away)
  expect not allows(office_with(status), booked, state => state.parties.remove(Number(1)))
  for leaver in [Number(1), Number(2)] {
    is_saved = allows(office_with(status), booked, state => {
      state.last_to_leave = leaver
      state.parties.remove(Number(1))
    })

    expect is_saved == (leaver == Number(1) and status is not :called(_, _))
  }
}

test "a number can't be given twice, until the next day" {
  var before = office_with(:waiting)
  party = before.party(Number(1))
  before.leave(Number(1))
  expect allows(before, booked, state => { _ = state.check_in(party.members, party.priority) })
  expect not allows(before, booked, state => state.parties.insert(Number(each(1, 2)), party))
  expect not allows(before, booked, state => { state.last_number = 0 })
  expect not allows(before, booked, state => { state.day = time.date(booked - 24h) })
  expect allows(before, booked + 24h, state => {
    state.move_to(time.date(booked + 24h), state.day_end + 24h)
    expect state.check_in(party.members, party.priority) == Number(1)
  })
}

test "the date can only go back if nothing is left of the old day" {
  var before = office_with(away)
  before.sign_in("ann", 1, [:lost])
  earlier = time.date(booked - 24h)
  expect allows(
    before,
    booked - 24h,
    state => state.go_back_to(earlier, before.day_end - 24h, earlier),
  )
  expect not allows(before, booked - 24h, state => {
    state.go_back_to(earlier, before.day_end - 24h, earlier)
    match each(0..3) {
      0 => state.parties.put(Number(1), before.party(Number(1)))
      1 => state.sign_in("ann", 1, [:lost])
      else => { state.last_number = 1 }
    }
  })
}

// Returns an office with no parties, whose book has just A, for today.
fn office_with_booking(progress: Progress) -> State {
  var state = State.new()
  nine = time.TimeOfDay { hour: 9, minute: 0, second: 0, ms: 0 }
  state.book("A", Booking {
    date: state.day,
    time: nine,
    members: [Member { needs: [:lost] }],
    progress,
  })

  state
}

fn may_edit_booking(progress: Progress, make_edit: fn(edit Booking)) -> Bool {
  allows(office_with_booking(progress), booked, state => {
    expect state.bookings.update("A", booking => make_edit(edit booking))
  })
}

test "a booking's date, time and members can't change, even as it's checked in" {
  expect not may_edit_booking(:booked, booking => {
    booking.progress = each(Progress.booked, Progress.checked_in)
    match each(0..3) {
      0 => { booking.date = time.date(booked + 24h) }
      1 => { booking.time = booking.time.plus(1ms) }
      else => booking.members.push(Member { needs: [:lost] })
    }
  })
}

test "a booking can't go back a stage" {
  (from, to) = (each(Progress.all), each(Progress.all))
  expect may_edit_booking(from, booking => { booking.progress = to }) == (Int(to) >= Int(from))
}

test "a booking that has been served can't go until its date is past" {
  before = office_with_booking(:served)
  expect not allows(before, booked, state => state.bookings.remove("A"))
  expect allows(before, booked + 24h, state => {
    state.move_to(time.date(booked + 24h), state.day_end + 24h)
    state.bookings.remove("A")
  })
}

test "a party can't change its booking, or be served without using it up" {
  var before = office_with_booking(:booked)
  number = before.check_in([Member { needs: [:lost] }], :appointment(booked), "A")
  expect before.parties.update(number, party => { party.status = :serving(1, booked) })
  expect allows(before, booked, state => state.finish(1, number))
  expect not allows(before, booked, state => state.parties.remove(number))
  expect not allows(before, booked, state => {
    expect state.parties.update(number, party => { party.booking = none })
  })

  expect not is_allowed(:waiting, booked, party => { party.booking = "A" })
}
