import ./helpers { TestOffice }

test "a wait adds up the needs of those ahead, and what's left of the visit at the counter" {
  var office = TestOffice {}
  for members in ["lost", "renewal+collection", "renewal"] {
    _ = office.reception("WALKIN {members}")
  }

  expect office.clerk("ann", "SIGNIN 1 lost+renewal+collection") == "OK free"
  expect office.reception("WAIT 1") == "OK 0"
  expect office.reception("WAIT 3") == "OK 26"

  expect office.clerk("ann", "CALL") == "OK 1 lost"
  expect office.reception("WAIT 1") == "ERR not_waiting"
  office.set_time("09:02")
  expect office.reception("WAIT 2") == "OK 15"
  expect office.clerk("ann", "SERVE 1") == "OK"
  office.set_time("09:12:30")
  expect office.reception("WAIT 2") == "OK 5"
  office.set_time("10:00")
  expect office.reception("WAIT 2") == "OK 1"
}

test "only the counters that can serve a party shorten its wait" {
  var office = TestOffice {}
  for members in ["child child", "child", "renewal"] { _ = office.reception("WALKIN {members}") }
  expect office.reception("WAIT 2") == "ERR no_counter"
  expect office.clerk("ann", "SIGNIN 1 renewal") == "OK free"
  expect office.reception("WAIT 2") == "ERR no_counter"
  expect office.reception("WAIT 3") == "OK 0"
  expect office.clerk("bob", "SIGNIN 2 child") == "OK free"
  expect office.reception("WAIT 2") == "OK 24"
  expect office.clerk("cy", "SIGNIN 3 child") == "OK free"
  expect office.reception("WAIT 2") == "OK 0"
  expect office.reception("WAIT 4") == "ERR missing"
}

test "a wait allows for an early arrival whose appointment will come due meanwhile" {
  var office = TestOffice {}
  for line in ["WALKIN lost", "WALKIN lost", "APPOINTMENT 09:15 lost"] {
    _ = office.reception(line)
  }

  expect office.clerk("ann", "SIGNIN 1 lost") == "OK free"
  expect office.calling_order() == [1, 2, 3]
  expect office.reception("WAIT 3") == "OK 15"
  expect office.reception("WAIT 2") == "OK 30"
}

test "a wait allows for each booking that's expected before the party would be called" {
  var office = TestOffice.on("2027-01-07")
  office.expect_replies([
    ("ann", "SIGNIN 1 renewal+first", "OK free"),
    ("desk", "WALKIN renewal", "OK 1"),
    ("desk", "WALKIN renewal", "OK 2"),
    ("desk", "WAIT 2", "OK 8"),
    ("desk", "BOOK A 2027-01-07 09:08 first", "OK"),
    ("desk", "WAIT 2", "OK 23"),
    ("desk", "BOOK B 2027-01-07 09:24 renewal", "OK"),
    ("desk", "BOOK D 2027-01-08 09:00 renewal", "OK"),
    ("desk", "WAIT 2", "OK 23"),
    ("desk", "BOOK C 2027-01-07 08:50 renewal", "OK"),
    ("desk", "WAIT 2", "OK 39"),
    ("desk", "WAIT 3", "ERR missing"),
  ])

  office.set_time("09:01")
  expect office.reception("BOOKINGS").contains("C 08:50 missed renewal")
  expect office.reception("WAIT 2") == "OK 31"
  expect office.clerk("ann", "CALL") == "OK 1 renewal"
}

test "a booked party that's checked in by APPOINTMENT is counted twice, until CANCEL" {
  var office = TestOffice.on("2027-01-07")
  office.expect_replies([
    ("ann", "SIGNIN 1 urgent+lost", "OK free"),
    ("desk", "BOOK A 2027-01-07 09:00 urgent urgent", "OK"),
    ("desk", "APPOINTMENT 09:00 urgent urgent", "OK 1"),
    ("desk", "WALKIN lost", "OK 2"),
    ("desk", "WAIT 2", "OK 80"),
    ("desk", "CANCEL A", "OK"),
    ("desk", "WAIT 2", "OK 40"),
  ])
}

test "an idle counter waits for a booking, unless a lower-numbered one is free by then" {
  var office = TestOffice.on("2027-01-07")
  office.expect_replies([
    ("ann", "SIGNIN 1 renewal+lost", "OK free"),
    ("bob", "SIGNIN 2 renewal", "OK free"),
    ("desk", "WALKIN lost", "OK 1"),
    ("desk", "WALKIN lost", "OK 2"),
    ("desk", "BOOK A 2027-01-07 09:10 renewal", "OK"),
    ("desk", "WAIT 2", "OK 15"),
    ("desk", "CANCEL A", "OK"),
    ("desk", "BOOK A 2027-01-07 09:15 renewal", "OK"),
    ("desk", "WAIT 2", "OK 23"),
    ("desk", "ARRIVE A", "OK 3"),
    ("desk", "WAIT 2", "OK 15"),  // Bob can call it now, before its time.
    ("desk", "LEAVE 3", "OK"),
    ("desk", "WAIT 2", "OK 15"),
  ])
}

test "bookings for one time come in the book's order, after a party that's here for that time" {
  var office = TestOffice.on("2027-01-07")
  office.expect_replies([
    ("ann", "SIGNIN 1 renewal+first+lost", "OK free"),
    ("bob", "SIGNIN 2 renewal+first", "OK free"),
    ("desk", "BOOK B2 2027-01-07 09:00 first", "OK"),
    ("desk", "BOOK B10 2027-01-07 09:00 renewal", "OK"),
    ("desk", "WALKIN lost", "OK 1"),
    ("desk", "WAIT 1", "OK 8"),
    ("desk", "APPOINTMENT 09:00 lost", "OK 2"),
    ("desk", "WAIT 2", "OK 0"),
  ])
}
