import ./helpers { TestOffice }

test "a family waits for a counter that handles all of its needs, and doesn't hold up others" {
  var office = TestOffice {}
  expect office.reception("WALKIN renewal child+urgent") == "OK 1"
  expect office.reception("WALKIN renewal") == "OK 2"
  expect office.clerk("ann", "SIGNIN 1 renewal+child") == "OK free"
  expect office.clerk("bob", "SIGNIN 2 child+urgent") == "OK free"
  expect office.clerk("ann", "CALL") == "OK 2 renewal"
  expect office.clerk("bob", "CALL") == "OK none"

  expect office.clerk("bob", "SIGNIN 2 child+urgent+renewal") == "OK free"
  expect office.clerk("bob", "CALL") == "OK 1 renewal child+urgent"
}

test "a clerk has one counter, and a counter has one clerk and one party" {
  var office = TestOffice {}
  for _ in 0..2 { _ = office.reception("WALKIN lost") }
  expect office.clerk("ann", "CALL") == "ERR closed"
  expect office.clerk("ann", "SIGNIN 1 lost") == "OK free"
  expect office.clerk("ann", "SIGNIN 2 lost") == "ERR signed_in"
  expect office.clerk("bob", "SIGNIN 1 lost") == "ERR taken"
  expect office.clerk("ann", "CALL") == "OK 1 lost"
  expect office.clerk("ann", "CALL") == "ERR busy"
}

test "a clerk who signs in again is told their party, and can't drop a service that it needs" {
  var office = TestOffice {}
  _ = office.reception("WALKIN lost")
  _ = office.clerk("ann", "SIGNIN 1 lost+first")
  _ = office.clerk("ann", "CALL")
  expect office.clerk("ann", "SIGNIN 1 first") == "ERR busy"
  expect office.clerk("ann", "SIGNIN 1 lost") == "OK called 1 lost"
}

// Returns an office in which Ann has called party 1 to counter 1, party 2 is waiting, and Bob is
// free at counter 2.
fn office_with_a_call() -> TestOffice {
  var office = TestOffice {}
  for number in 1..=2 { expect office.reception("WALKIN lost") == "OK {number}" }
  expect office.clerk("ann", "SIGNIN 1 lost") == "OK free"
  expect office.clerk("bob", "SIGNIN 2 lost") == "OK free"
  expect office.clerk("ann", "CALL") == "OK 1 lost"
  office
}

test "a party is called, recalled, served and done, in that order" {
  var office = office_with_a_call()
  for (line, reply) in [
    ("RECALL 1", "OK 2"),
    ("RECALL 1", "OK 3"),
    ("DONE 1", "ERR not_serving"),
    ("SERVE 1", "OK"),
    ("SIGNIN 1 lost", "OK serving 1 lost"),
    ("SERVE 1", "ERR serving"),
    ("RECALL 1", "ERR serving"),
    ("CALL", "ERR busy"),
    ("SIGNOUT", "ERR busy"),
    ("DONE 1", "OK"),
    ("DONE 1", "ERR missing"),
    ("SIGNOUT", "OK"),
    ("CALL", "ERR closed"),
  ] {
    expect office.clerk("ann", line) == reply
  }
}

test "a clerk can't act on another counter's party, or on one that hasn't been called" {
  var office = office_with_a_call()
  command = each("RECALL N", "SERVE N", "DONE N", "DEFER N photo")
  expect office.clerk("bob", command.replace(" N", " 1")) == "ERR not_yours"
  expect office.clerk("ann", command.replace(" N", " 2")) == "ERR not_yours"
  expect office.clerk("cy", command.replace(" N", " 1")) == "ERR closed"
}

test "a deferred party keeps its place until its deadline, and after that goes to the back" {
  (back_at, reply, order) =
    each(("09:30", "OK kept", [1, 2, 3]), ("09:30:00.001", "OK late", [2, 3, 1]))
  var office = office_with_a_call()
  expect office.clerk("ann", "SERVE 1") == "OK"
  expect office.clerk("ann", "DEFER 1 photo") == "OK 09:30"
  office.check_in([("09:20", "WALKIN lost")])
  expect office.calling_order() == [2, 3]

  office.set_time(back_at)
  expect office.reception("RETURN 1") == reply
  expect office.reception("RETURN 1") == "ERR not_away"
  expect office.calling_order() == order
}

test "a party is only absent if it has been recalled, and hasn't come to the counter" {
  var office = office_with_a_call()
  expect office.clerk("ann", "DEFER 1 absent") == "ERR recall_first"
  expect office.clerk("ann", "RECALL 1") == "OK 2"
  expect office.clerk("ann", "DEFER 1 absent") == "OK 09:30"

  expect office.clerk("ann", "CALL") == "OK 2 lost"
  for line in ["RECALL 2", "SERVE 2"] { expect office.clerk("ann", line).starts_with("OK") }
  expect office.clerk("ann", "DEFER 2 absent") == "ERR serving"
}

test "an early arrival that's deferred keeps its appointment, and still can't pass a due one" {
  var office = TestOffice {}
  office.check_in([("09:00", "APPOINTMENT 11:00 lost")])
  for line in ["SIGNIN 1 lost", "CALL"] { expect office.clerk("ann", line).starts_with("OK") }
  expect office.clerk("ann", "DEFER 1 papers") == "OK 11:10"

  office.check_in([("10:00", "WALKIN lost"), ("10:58", "APPOINTMENT 10:55 lost")])
  expect office.reception("RETURN 1") == "OK kept"
  expect office.calling_order() == [3, 1, 2]
}

test "when reception closes a counter, its party keeps its place" {
  var office = office_with_a_call()
  expect office.reception("CLOSE 1") == "OK"
  expect office.reception("CLOSE 1") == "ERR closed"
  expect office.clerk("bob", "CALL") == "OK 1 lost"

  expect office.clerk("ann", "SIGNIN 1 lost") == "OK free"
  expect office.clerk("ann", "SERVE 1") == "ERR not_yours"
}

test "a party that leaves isn't called, and its number isn't given again" {
  var office = office_with_a_call()
  expect office.reception("LEAVE 1") == "ERR at_counter"
  expect office.reception("LEAVE 2") == "OK"
  expect office.reception("LEAVE 2") == "ERR missing"
  expect office.clerk("bob", "CALL") == "OK none"
  expect office.reception("WALKIN lost") == "OK 3"
}

test "a new day starts with an empty office, and with number 1" {
  var office = office_with_a_call()
  office.set_time("23:59:59.999")
  expect office.reception("WALKIN lost") == "OK 3"

  office.now += 1ms
  expect office.reception("QUEUE") == "OK 0"
  expect office.clerk("ann", "SERVE 1") == "ERR closed"
  expect office.reception("WALKIN first") == "OK 1"
  expect office.calling_order() == [1]
}

test "a party that's deferred late in the day is given a deadline that the office will keep" {
  var office = office_with_a_call()
  office.set_time("23:50")
  expect office.clerk("ann", "DEFER 1 photo") == "OK 23:59"
  expect office.reception("WHY 1").ends_with("Keeps their priority if back by 23:59.")

  office.set_time("23:59:59.999")
  expect office.reception("RETURN 1") == "OK kept"
  expect office.calling_order() == [1, 2]
}

test "a clock that's a day behind for a while doesn't empty the office" {
  var office = TestOffice { now: Moment.epoch() + 48h }
  expect office.reception("WALKIN lost") == "OK 1"
  office.now -= 24h
  expect office.clerk("ann", "SIGNIN 1 lost") == "ERR date"
  office.now += 24h
  expect office.clerk("ann", "SIGNIN 1 lost") == "OK free"
  expect office.clerk("ann", "CALL") == "OK 1 lost"
}

test "a malformed request is told why" {
  var office = TestOffice {}
  for (line, rejection) in [
    ("", "unknown"),
    ("call", "unknown"),
    ("CALL 1", "args"),
    ("SIGNIN 1", "args"),
    ("SIGNIN 0 lost", "args"),
    ("SIGNIN 100 lost", "args"),
    ("SIGNIN 99999999999999999999 lost", "args"),
    ("SIGNIN 1 lost+", "service"),
    ("WALKIN{" lost".repeat(21)}", "args"),
    ("DEFER 1 lunch", "args"),
    ("APPOINTMENT", "args"),
    ("APPOINTMENT 10:00", "args"),
    ("APPOINTMENT 24:00 lost", "args"),
    ("WALKIN lost", "forbidden"),
    ("QUEUE", "forbidden"),
  ] {
    expect office.clerk("ann", line) == "ERR {rejection}"
  }

  expect office.reception("SIGNIN 1 lost") == "ERR forbidden"
}

test "while the date is behind, a request that's malformed or forbidden is still told so" {
  var office = TestOffice { now: Moment.epoch() + 48h }
  expect office.reception("WALKIN lost") == "OK 1"
  office.now -= 1ms
  expect office.reception("WALKIN") == "ERR args"
  expect office.reception("WALKIN visa") == "ERR service"
  expect office.reception("CALL") == "ERR forbidden"
  expect office.reception("WHY 2") == "ERR date"
}
