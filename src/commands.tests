import ./helpers { TestOffice }

test "a family waits for a counter that handles all of its needs, and doesn't hold up others" {
  var office = TestOffice {}
  expect office.reception("WALKIN renewal child+urgent") == "OK 1"
  expect office.reception("WALKIN renewal") == "OK 2"
  expect office.clerk("ann", "SIGNIN 1 renewal+child") == "OK free"
  expect office.clerk("bob", "SIGNIN 2 child+urgent") == "OK free"
  expect office.clerk("ann", "CALL") == "OK 2 renewal"
  expect office.clerk("bob", "CALL") == "OK none"

  expect office.clerk("bob", "SIGNIN 2 child+urgent+renewal") == "OK free"
  expect office.clerk("bob", "CALL") == "OK 1 renewal child+urgent"
}

test "a clerk has one counter, and a counter has one clerk and one party" {
  var office = TestOffice {}
  for _ in 0..2 { _ = office.reception("WALKIN lost") }
  expect office.clerk("ann", "CALL") == "ERR closed"
  expect office.clerk("ann", "SIGNIN 1 lost") == "OK free"
  expect office.clerk("ann", "SIGNIN 2 lost") == "ERR signed_in"
  expect office.clerk("bob", "SIGNIN 1 lost") == "ERR taken"
  expect office.clerk("ann", "CALL") == "OK 1 lost"
  expect office.clerk("ann", "CALL") == "ERR busy"
}

test "a clerk who signs in again is told their party, and can't drop a service that it needs" {
  var office = TestOffice {}
  _ = office.reception("WALKIN lost")
  _ = office.clerk("ann", "SIGNIN 1 lost+first")
  _ = office.clerk("ann", "CALL")
  expect office.clerk("ann", "SIGNIN 1 first") == "ERR busy"
  expect office.clerk("ann", "SIGNIN 1 lost") == "OK called 1 lost"
}

// Returns an office in which Ann has called party 1 to counter 1, party 2 is waiting, and Bob is
// free at counter 2.
fn office_with_a_call() -> TestOffice {
  var office = TestOffice {}
  for number in 1..=2 { expect office.reception("WALKIN lost") == "OK {number}" }
  expect office.clerk("ann", "SIGNIN 1 lost") == "OK free"
  expect office.clerk("bob", "SIGNIN 2 lost") == "OK free"
  expect office.clerk("ann", "CALL") == "OK 1 lost"
  office
}

test "a party is called, recalled, served and done, in that order" {
  var office = office_with_a_call()
  office.expect_replies([
    ("ann", "RECALL 1", "OK 2"),
    ("ann", "RECALL 1", "OK 3"),
    ("ann", "DONE 1", "ERR not_serving"),
    ("ann", "SERVE 1", "OK"),
    ("ann", "SIGNIN 1 lost", "OK serving 1 lost"),
    ("ann", "SERVE 1", "ERR serving"),
    ("ann", "RECALL 1", "ERR serving"),
    ("ann", "CALL", "ERR busy"),
    ("ann", "SIGNOUT", "ERR busy"),
    ("ann", "DONE 1", "OK"),
    ("ann", "DONE 1", "ERR missing"),
    ("ann", "SIGNOUT", "OK"),
    ("ann", "CALL", "ERR closed"),
  ])
}

test "a clerk can't act on another counter's party, or on one that hasn't been called" {
  var office = office_with_a_call()
  command = each("RECALL N", "SERVE N", "DONE N", "DEFER N photo")
  expect office.clerk("bob", command.replace(" N", " 1")) == "ERR not_yours"
  expect office.clerk("ann", command.replace(" N", " 2")) == "ERR not_yours"
  expect office.clerk("cy", command.replace(" N", " 1")) == "ERR closed"
}

test "a deferred party keeps its place until its deadline, and after that goes to the back" {
  (back_at, reply, order) =
    each(("09:30", "OK kept", [1, 2, 3]), ("09:30:00.001", "OK late", [2, 3, 1]))
  var office = office_with_a_call()
  expect office.clerk("ann", "SERVE 1") == "OK"
  expect office.clerk("ann", "DEFER 1 photo") == "OK 09:30"
  office.check_in([("09:20", "WALKIN lost")])
  expect office.calling_order() == [2, 3]

  office.set_time(back_at)
  expect office.reception("RETURN 1") == reply
  expect office.reception("RETURN 1") == "ERR not_away"
  expect office.calling_order() == order
}

test "a party is only absent if it has been recalled, and hasn't come to the counter" {
  var office = office_with_a_call()
  expect office.clerk("ann", "DEFER 1 absent") == "ERR recall_first"
  expect office.clerk("ann", "RECALL 1") == "OK 2"
  expect office.clerk("ann", "DEFER 1 absent") == "OK 09:30"

  expect office.clerk("ann", "CALL") == "OK 2 lost"
  office.expect_accepted("ann", ["RECALL 2", "SERVE 2"])
  expect office.clerk("ann", "DEFER 2 absent") == "ERR serving"
}

test "an early arrival that's deferred keeps its appointment, and still can't pass a due one" {
  var office = TestOffice {}
  office.check_in([("09:00", "APPOINTMENT 11:00 lost")])
  office.expect_accepted("ann", ["SIGNIN 1 lost", "CALL"])
  expect office.clerk("ann", "DEFER 1 papers") == "OK 11:10"

  office.check_in([("10:00", "WALKIN lost"), ("10:58", "APPOINTMENT 10:55 lost")])
  expect office.reception("RETURN 1") == "OK kept"
  expect office.calling_order() == [3, 1, 2]
}

test "when reception closes a counter, its party keeps its place" {
  var office = office_with_a_call()
  expect office.reception("CLOSE 1") == "OK"
  expect office.reception("CLOSE 1") == "ERR closed"
  expect office.clerk("bob", "CALL") == "OK 1 lost"

  expect office.clerk("ann", "SIGNIN 1 lost") == "OK free"
  expect office.clerk("ann", "SERVE 1") == "ERR not_yours"
}

test "a party that leaves isn't called, and its number isn't given again" {
  var office = office_with_a_call()
  expect office.reception("LEAVE 1") == "ERR at_counter"
  expect office.reception("LEAVE 2") == "OK"
  expect office.reception("LEAVE 2") == "ERR missing"
  expect office.clerk("bob", "CALL") == "OK none"
  expect office.reception("WALKIN lost") == "OK 3"
}

test "a new day starts with an empty office, and with number 1" {
  var office = office_with_a_call()
  office.set_time("23:59:59.999")
  expect office.reception("WALKIN lost") == "OK 3"

  office.now += 1ms
  expect office.reception("QUEUE") == "OK 0"
  expect office.clerk("ann", "SERVE 1") == "ERR closed"
  expect office.reception("WALKIN first") == "OK 1"
  expect office.calling_order() == [1]
}

test "a party that's deferred late in the day is given a deadline that the office will keep" {
  var office = office_with_a_call()
  office.set_time("23:50")
  expect office.clerk("ann", "DEFER 1 photo") == "OK 23:59"
  expect office.reception("WHY 1").ends_with("Keeps their priority if back by 23:59.")

  office.set_time("23:59:59.999")
  expect office.reception("RETURN 1") == "OK kept"
  expect office.calling_order() == [1, 2]
}

test "a clock that's a day behind for a while doesn't empty the office" {
  var office = TestOffice { now: Moment.epoch() + 48h }
  expect office.reception("WALKIN lost") == "OK 1"
  office.now -= 24h
  expect office.clerk("ann", "SIGNIN 1 lost") == "ERR date"
  office.now += 24h
  expect office.clerk("ann", "SIGNIN 1 lost") == "OK free"
  expect office.clerk("ann", "CALL") == "OK 1 lost"
}

test "a malformed request is told why" {
  var office = TestOffice {}
  for (line, rejection) in [
    ("", "empty"),
    ("call", "unknown"),
    ("CALL 1 2", "args"),
    ("CALL -1", "args"),
    ("CALL 99999999999999999999", "args"),
    ("SIGNIN 1", "args"),
    ("SIGNIN 0 lost", "args"),
    ("SIGNIN 100 lost", "args"),
    ("SIGNIN 99999999999999999999 lost", "args"),
    ("SIGNIN 1 lost+", "service"),
    ("WALKIN{" lost".repeat(21)}", "args"),
    ("DEFER 1 lunch", "args"),
    ("APPOINTMENT", "args"),
    ("APPOINTMENT 10:00", "args"),
    ("APPOINTMENT 24:00 lost", "args"),
    ("WALKIN lost", "forbidden"),
    ("QUEUE", "forbidden"),
  ] {
    expect office.clerk("ann", line) == "ERR {rejection}"
  }

  expect office.reception("SIGNIN 1 lost") == "ERR forbidden"
}

test "spare spaces, leading zeros and a repeated service make no difference" {
  var office = TestOffice.on("2027-01-07")
  office.expect_replies([
    ("desk", "  WALKIN lost+lost\tchild ", "OK 1"),
    ("ann", "SIGNIN 07 child+lost", "OK free"),
    ("ann", "CALL 001", "OK 1 lost child"),
    ("desk", "QUEUE", "OK 1 / 1 called 7 lost child"),
  ])
}

test "while the date is behind, a request that's malformed or forbidden is still told so" {
  var office = TestOffice { now: Moment.epoch() + 48h }
  expect office.reception("WALKIN lost") == "OK 1"
  office.now -= 1ms
  expect office.reception("WALKIN") == "ERR args"
  expect office.reception("WALKIN visa") == "ERR service"
  expect office.reception("CALL") == "ERR forbidden"
  expect office.reception("CALL 1") == "ERR forbidden"
  expect office.clerk("ann", "CALL x") == "ERR args"
  expect office.reception("WHY 2") == "ERR date"
}

// ## Calling a party by its number

test "a party that's called by number is like any other, and the rest keep their order" {
  var office = TestOffice.on("2027-01-07")
  office.expect_replies([
    ("ann", "SIGNIN 1 renewal+urgent", "OK free"),
    ("desk", "WALKIN renewal", "OK 1"),
    ("desk", "WALKIN renewal", "OK 2"),
    ("desk", "WALKIN urgent", "OK 3"),
    ("desk", "WAIT 2", "OK 8"),
    ("ann", "CALL 3", "OK 3 urgent"),
    (
      "desk",
      "QUEUE",
      "OK 3 / 3 called 1 urgent / 1 waiting walk_in renewal / 2 waiting walk_in renewal",
    ),
    ("desk", "WAIT 2", "OK 28"),
    ("ann", "RECALL 3", "OK 2"),
    ("ann", "SERVE 3", "OK"),
    ("ann", "DONE 3", "OK"),
    ("ann", "CALL", "OK 1 renewal"),
  ])
}

test "a walk-in can be called by number while a due appointment is waiting" {
  var office = TestOffice.on("2027-01-07")
  office.expect_replies([
    ("ann", "SIGNIN 1 renewal+urgent", "OK free"),
    ("bob", "SIGNIN 2 renewal", "OK free"),
    ("desk", "APPOINTMENT 08:55 renewal", "OK 1"),
    ("desk", "WALKIN urgent", "OK 2"),
    ("ann", "CALL 2", "OK 2 urgent"),
    ("bob", "CALL", "OK 1 renewal"),
  ])
}

test "a booking can be called by number once it has checked in, even early" {
  var office = TestOffice.on("2027-01-07")
  office.expect_replies([
    ("ann", "SIGNIN 1 renewal+child", "OK free"),
    ("desk", "WALKIN renewal", "OK 1"),
    ("desk", "BOOK A 2027-01-07 10:00 renewal child", "OK"),
    ("ann", "CALL 2", "ERR missing"),
    ("desk", "ARRIVE A", "OK 2"),
    ("ann", "CALL 2", "OK 2 renewal child"),
    ("ann", "SERVE 2", "OK"),
    ("ann", "DONE 2", "OK"),
    ("desk", "BOOKINGS", "OK 1 / A 10:00 served renewal child"),
  ])
}

test "nobody is called by number while the date is behind, or from an earlier day" {
  var office = TestOffice.on("2027-01-07")
  expect office.clerk("ann", "SIGNIN 1 lost") == "OK free"
  expect office.reception("WALKIN lost") == "OK 1"
  for (date, reply) in [
    ("2027-01-06", "ERR date"),
    ("2027-01-07", "OK 1 lost"),
    ("2027-01-08", "ERR closed"),
  ] {
    office.set_date(date)
    expect office.clerk("ann", "CALL 1") == reply
  }
}

// Returns an office at 09:00, in which party 1's appointment has just become due, and party 2 has
// an urgent one for this time. Ann could serve either.
fn office_with_a_due_appointment(other_time: Str) -> TestOffice {
  var office = TestOffice {}
  office.check_in([
    ("08:00", "APPOINTMENT 09:00 renewal"),
    ("08:00", "APPOINTMENT {other_time} urgent"),
  ])
  expect office.clerk("ann", "SIGNIN 1 renewal+urgent") == "OK free"
  office.set_time("09:00")
  office
}

test "an early arrival can't be called by number past a due appointment, until it's due itself" {
  booked = each("09:00:00.001", "09:05", "16:00")
  var office = office_with_a_due_appointment(booked)
  expect office.clerk("ann", "CALL 2") == "ERR cannot_call"
  office.set_time(booked)
  expect office.clerk("ann", "CALL 2") == "OK 2 urgent"
}

test "only a due appointment that's waiting for that counter holds up an early arrival" {
  var office = office_with_a_due_appointment("16:00")
  match each(0..4) {
    0 => office.set_time("08:59:59.999")
    1 => expect office.clerk("ann", "SIGNIN 1 urgent") == "OK free"
    2 => office.expect_accepted("bob", ["SIGNIN 2 renewal", "CALL"])
    else => office.expect_accepted("ann", ["CALL", "DEFER 1 photo"])
  }

  expect office.clerk("ann", "CALL 2") == "OK 2 urgent"
}

test "a party that was called by number goes back to its old place" {
  var office = TestOffice {}
  office.expect_accepted("desk", [
    "APPOINTMENT 09:03 lost",
    "WALKIN lost lost",
    "WALKIN lost",
    "APPOINTMENT 11:00 lost",
  ])

  number = each(1..5)
  expect office.clerk("ann", "SIGNIN 1 lost") == "OK free"
  expect office.clerk("ann", "CALL {number}").starts_with("OK {number} lost")
  expect office.calling_order() == [1, 2, 3, 4].filter(other => other != number)

  office.set_time("09:20")
  if each(true, false) {
    expect office.reception("CLOSE 1") == "OK"
  } else {
    expect office.clerk("ann", "DEFER {number} photo").starts_with("OK")
    expect office.reception("RETURN {number}") == "OK kept"
  }

  expect office.calling_order() == [1, 2, 3, 4]
}
