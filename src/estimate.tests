import ./helpers { TestOffice }

test "a wait adds up the needs of those ahead, and what's left of the visit at the counter" {
  var office = TestOffice {}
  for members in ["lost", "renewal+collection", "renewal"] {
    _ = office.reception("WALKIN {members}")
  }

  expect office.clerk("ann", "SIGNIN 1 lost+renewal+collection") == "OK free"
  expect office.reception("WAIT 1") == "OK 0"
  expect office.reception("WAIT 3") == "OK 26"

  expect office.clerk("ann", "CALL") == "OK 1 lost"
  expect office.reception("WAIT 1") == "ERR not_waiting"
  office.set_time("09:02")
  expect office.reception("WAIT 2") == "OK 15"
  expect office.clerk("ann", "SERVE 1") == "OK"
  office.set_time("09:12:30")
  expect office.reception("WAIT 2") == "OK 5"
  office.set_time("10:00")
  expect office.reception("WAIT 2") == "OK 1"
}

test "only the counters that can serve a party shorten its wait" {
  var office = TestOffice {}
  for members in ["child child", "child", "renewal"] { _ = office.reception("WALKIN {members}") }
  expect office.reception("WAIT 2") == "ERR no_counter"
  expect office.clerk("ann", "SIGNIN 1 renewal") == "OK free"
  expect office.reception("WAIT 2") == "ERR no_counter"
  expect office.reception("WAIT 3") == "OK 0"
  expect office.clerk("bob", "SIGNIN 2 child") == "OK free"
  expect office.reception("WAIT 2") == "OK 24"
  expect office.clerk("cy", "SIGNIN 3 child") == "OK free"
  expect office.reception("WAIT 2") == "OK 0"
  expect office.reception("WAIT 4") == "ERR missing"
}

test "a wait allows for an early arrival whose appointment will come due meanwhile" {
  var office = TestOffice {}
  for line in ["WALKIN lost", "WALKIN lost", "APPOINTMENT 09:15 lost"] {
    _ = office.reception(line)
  }

  expect office.clerk("ann", "SIGNIN 1 lost") == "OK free"
  expect office.calling_order() == [1, 2, 3]
  expect office.reception("WAIT 3") == "OK 15"
  expect office.reception("WAIT 2") == "OK 30"
}
