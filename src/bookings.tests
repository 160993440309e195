import ./helpers { TestOffice }

// Returns an office whose book has four appointments, at 09:00 on 2027-01-07.
fn office_with_a_book() -> TestOffice {
  var office = TestOffice.on("2027-01-07")
  office.expect_replies([
    ("BOOK B2 2027-01-07 09:30 renewal child", "OK"),
    ("BOOK B10 2027-01-07 09:30 first", "OK"),
    ("BOOK C3 2027-01-07 08:45 lost", "OK"),
    ("BOOK D-4 2027-01-08 09:00 urgent", "OK"),
  ])
  office
}

test "a date's bookings are listed by time and then by reference, and aren't in the queue" {
  var office = office_with_a_book()
  office.expect_replies([
    (
      "BOOKINGS",
      "OK 3 / C3 08:45 missed lost / B10 09:30 expected first / B2 09:30 expected renewal child",
    ),
    ("BOOKINGS 2027-01-08", "OK 1 / D-4 09:00 expected urgent"),
    ("BOOKINGS 2027-01-09", "OK 0"),
    ("QUEUE", "OK 0"),
  ])
  expect office.clerk("ann", "SIGNIN 1 first+renewal+lost") == "OK free"
  expect office.clerk("ann", "CALL") == "OK none"
  for line in ["BOOKINGS", "BOOK E5 2027-01-08 09:30 first"] {
    expect office.clerk("ann", line) == "ERR forbidden"
  }
}

test "a booking can be sent again if it would be listed the same, and is never changed" {
  var office = office_with_a_book()
  office.expect_replies([
    ("BOOK B10 2027-01-07 09:30 first", "OK"),
    ("BOOK B10 2027-01-07 09:30:59 first+first", "OK"),
    ("BOOK B10 2027-01-06 09:30 first", "ERR booked"),
    ("BOOK B10 2027-01-07 09:31 first", "ERR booked"),
    ("BOOK B10 2027-01-07 09:30 first+urgent", "ERR booked"),
    ("BOOK B2 2027-01-07 09:30 child renewal", "ERR booked"),
    ("BOOK E5 2027-01-06 09:30 first", "ERR past"),
  ])
  expect office.reception("BOOKINGS") == office_with_a_book().reception("BOOKINGS")

  office.set_date("2027-01-08")
  expect office.reception("BOOK B10 2027-01-07 09:30 first") == "OK"
}

test "a malformed booking is refused before the book is looked at" {
  var office = office_with_a_book()
  office.expect_replies([
    ("BOOK", "ERR args"),
    ("BOOK e5 2027-01-08 09:30 first", "ERR args"),
    ("BOOK E_5 2027-01-08 09:30 first", "ERR args"),
    ("BOOK É5 2027-01-08 09:30 first", "ERR args"),
    ("BOOK {"E".repeat(21)} 2027-01-08 09:30 first", "ERR args"),
    ("BOOK E5 2027-02-30 09:30 first", "ERR args"),
    ("BOOK E5 2027-01-08 24:00 first", "ERR args"),
    ("BOOK E5 2027-01-08 09:30", "ERR args"),
    ("BOOK E5 2027-01-08 09:30{" lost".repeat(21)}", "ERR args"),
    ("BOOK B2 2027-01-06 09:30 visa", "ERR service"),
    ("BOOKINGS today", "ERR args"),
    ("BOOKINGS 2027-01-07 2027-01-08", "ERR args"),
    ("BOOK AZ-09{"E".repeat(15)} 9999-12-31 23:59 first", "OK"),
    ("BOOKINGS 9999-12-31", "OK 1 / AZ-09{"E".repeat(15)} 23:59 expected first"),
    ("BOOKINGS 0001-01-01", "OK 0"),
  ])
}

test "a booking is missed once its late grace period or its date is over" {
  (date, time_of_day, line) = each(
    ("2027-01-07", "10:10:30", "OK 2 / A 10:00 expected lost / B 23:55 expected lost"),
    ("2027-01-07", "10:10:30.001", "OK 2 / A 10:00 missed lost / B 23:55 expected lost"),
    ("2027-01-07", "23:59:59.999", "OK 2 / A 10:00 missed lost / B 23:55 expected lost"),
    ("2027-01-08", "00:00", "OK 2 / A 10:00 missed lost / B 23:55 missed lost"),
  )
  var office = TestOffice.on("2027-01-07")
  office.expect_replies([
    ("BOOK A 2027-01-07 10:00:30 lost", "OK"),
    ("BOOK B 2027-01-07 23:55 lost", "OK"),
  ])
  office.set_date(date)
  office.set_time(time_of_day)
  office.expect_replies([("BOOKINGS 2027-01-07", line)])
}
