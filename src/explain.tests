import ./helpers { TestOffice }

fn busy_morning() -> TestOffice {
  var office = TestOffice {}
  office.check_in([("09:00", "WALKIN lost"), ("09:01", "WALKIN lost"), ("09:02", "WALKIN renewal")])
  office.expect_accepted("ann", ["SIGNIN 1 lost", "CALL", "DEFER 1 photo", "CALL"])

  expect office.clerk("bob", "SIGNIN 2 lost+renewal") == "OK free"
  office.check_in([
    ("09:03", "APPOINTMENT 11:00 lost"),
    ("09:04", "APPOINTMENT 09:20 lost"),
    ("09:15", "APPOINTMENT 09:00 renewal child"),
    ("09:15", "APPOINTMENT 09:10 lost"),
  ])
  office
}

test "the queue lists those at counters, then those waiting in order, then those away" {
  var office = busy_morning()
  expect office.reception("QUEUE") == """
    OK 7
    2 called 1 lost
    7 waiting due lost
    5 waiting nearly_due lost
    3 waiting walk_in renewal
    6 waiting walk_in renewal child
    4 waiting early lost
    1 away 09:32 lost
    """
  expect office.calling_order() == [7, 5, 3, 6, 4]
}

test "a waiting party is told its priority, who is ahead and where it can be served" {
  var office = busy_morning()
  expect office.reception("WHY 7") == """
    OK 4
    Position 1 of 5.
    Their 09:10 appointment is due, so goes before walk-ins.
    Nobody is ahead.
    Can be served at counter 1 or 2.
    """
  expect office.reception("WHY 6") == """
    OK 4
    Position 4 of 5.
    Came too late for their appointment, so queues as a walk-in from 09:15. As a family, counts from 09:05.
    Ahead: 1 appointment that's due, 1 appointment that's nearly due, 1 walk-in.
    No open counter handles all of renewal child.
    """
  expect office.reception("WHY 4") == """
    OK 4
    Position 5 of 5.
    Early for their 11:00 appointment, so walk-ins go first for now.
    Ahead: 1 appointment that's due, 1 appointment that's nearly due, 2 walk-ins.
    Can be served at counter 1 or 2.
    """
  expect office.reception("WHY 5").contains("\nTheir 09:20 appointment is nearly due, so")
  expect office.reception("WHY 3").contains("\nWalked in at 09:02.\n")
}

test "a party that isn't waiting is told where it is" {
  var office = busy_morning()
  expect office.reception("WHY 8") == "ERR missing"
  expect office.reception("WHY 2") == "OK 1\nCalled to counter 1, 1 time."
  expect office.clerk("ann", "SERVE 2") == "OK"
  expect office.reception("WHY 2") == "OK 1\nBeing served at counter 1 since 09:15."

  office.set_time("09:32")
  expect office.reception("WHY 1")
    == "OK 2\nSent away for a photograph.\nKeeps their priority if back by 09:32."
  office.set_time("09:33")
  expect office.reception("WHY 1")
    .ends_with("Wasn't back by 09:32, so will queue as a new walk-in.")
  expect office.reception("RETURN 1") == "OK late"
  expect office.reception("WHY 1")
    .contains("\nReturned too late, so queues as a walk-in from 09:33.\n")
}
