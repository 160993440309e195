import ./helpers { TestOffice }

test "a family waits for a counter that handles all of its needs, and doesn't hold up others" {
  var office = TestOffice {}
  expect office.reception("WALKIN renewal child+urgent") == "OK 1"
  expect office.reception("WALKIN renewal") == "OK 2"
  expect office.clerk("ann", "SIGNIN 1 renewal+child") == "OK free"
  expect office.clerk("bob", "SIGNIN 2 child+urgent") == "OK free"
  expect office.clerk("ann", "CALL") == "OK 2 renewal"
  expect office.clerk("bob", "CALL") == "OK none"

  expect office.clerk("bob", "SIGNIN 2 child+urgent+renewal") == "OK free"
  expect office.clerk("bob", "CALL") == "OK 1 renewal child+urgent"
}

test "a clerk has one counter, and a counter has one clerk and one party" {
  var office = TestOffice {}
  for _ in 0..2 { _ = office.reception("WALKIN lost") }
  expect office.clerk("ann", "CALL") == "ERR closed"
  expect office.clerk("ann", "SIGNIN 1 lost") == "OK free"
  expect office.clerk("ann", "SIGNIN 2 lost") == "ERR signed_in"
  expect office.clerk("bob", "SIGNIN 1 lost") == "ERR taken"
  expect office.clerk("ann", "CALL") == "OK 1 lost"
  expect office.clerk("ann", "CALL") == "ERR busy"
}

test "a clerk who signs in again is told their party, and can't drop a service that it needs" {
  var office = TestOffice {}
  _ = office.reception("WALKIN lost")
  _ = office.clerk("ann", "SIGNIN 1 lost+first")
  _ = office.clerk("ann", "CALL")
  expect office.clerk("ann", "SIGNIN 1 first") == "ERR busy"
  expect office.clerk("ann", "SIGNIN 1 lost") == "OK called 1 lost"
}

test "a malformed request is told why" {
  var office = TestOffice {}
  for (line, rejection) in [
    ("", "unknown"),
    ("call", "unknown"),
    ("CALL 1", "args"),
    ("SIGNIN 1", "args"),
    ("SIGNIN 0 lost", "args"),
    ("SIGNIN 100 lost", "args"),
    ("SIGNIN 99999999999999999999 lost", "args"),
    ("SIGNIN 1 lost+", "service"),
    ("WALKIN{" lost".repeat(21)}", "args"),
    ("WALKIN lost", "forbidden"),
  ] {
    expect office.clerk("ann", line) == "ERR {rejection}"
  }

  expect office.reception("SIGNIN 1 lost") == "ERR forbidden"
}
