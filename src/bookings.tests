import ./helpers { TestOffice }
import ./services { Member }

// Returns an office whose book has four appointments, at 09:00 on 2027-01-07.
fn office_with_a_book() -> TestOffice {
  var office = TestOffice.on("2027-01-07")
  office.expect_replies([
    ("desk", "BOOK B2 2027-01-07 09:30 renewal child", "OK"),
    ("desk", "BOOK B10 2027-01-07 09:30 first", "OK"),
    ("desk", "BOOK C3 2027-01-07 08:45 lost", "OK"),
    ("desk", "BOOK D-4 2027-01-08 09:00 urgent", "OK"),
  ])
  office
}

test "a date's bookings are listed by time and then by reference, and aren't in the queue" {
  var office = office_with_a_book()
  office.expect_replies([
    (
      "desk",
      "BOOKINGS",
      "OK 3 / C3 08:45 missed lost / B10 09:30 expected first / B2 09:30 expected renewal child",
    ),
    ("desk", "BOOKINGS 2027-01-08", "OK 1 / D-4 09:00 expected urgent"),
    ("desk", "BOOKINGS 2027-01-09", "OK 0"),
    ("desk", "QUEUE", "OK 0"),
    ("ann", "SIGNIN 1 first+renewal+lost", "OK free"),
    ("ann", "CALL", "OK none"),
  ])
  for line in ["BOOKINGS", "BOOK E5 2027-01-08 09:30 first", "ARRIVE B2", "CANCEL B2"] {
    expect office.clerk("ann", line) == "ERR forbidden"
  }
}

test "a booking can be sent again if it would be listed the same, and is never changed" {
  var office = office_with_a_book()
  office.expect_replies([
    ("desk", "BOOK B10 2027-01-07 09:30 first", "OK"),
    ("desk", "BOOK B10 2027-01-07 09:30:59 first+first", "OK"),
    ("desk", "BOOK B10 2027-01-06 09:30 first", "ERR booked"),
    ("desk", "BOOK B10 2027-01-07 09:31 first", "ERR booked"),
    ("desk", "BOOK B10 2027-01-07 09:30 first+urgent", "ERR booked"),
    ("desk", "BOOK B2 2027-01-07 09:30 child renewal", "ERR booked"),
    ("desk", "BOOK E5 2027-01-06 09:30 first", "ERR past"),
  ])
  expect office.reception("BOOKINGS") == office_with_a_book().reception("BOOKINGS")

  office.set_date("2027-01-08")
  expect office.reception("BOOK B10 2027-01-07 09:30 first") == "OK"
}

test "a malformed booking is refused before the book is looked at" {
  var office = office_with_a_book()
  office.expect_replies([
    ("desk", "BOOK", "ERR args"),
    ("desk", "BOOK e5 2027-01-08 09:30 first", "ERR args"),
    ("desk", "BOOK E_5 2027-01-08 09:30 first", "ERR args"),
    ("desk", "BOOK É5 2027-01-08 09:30 first", "ERR args"),
    ("desk", "BOOK {"E".repeat(21)} 2027-01-08 09:30 first", "ERR args"),
    ("desk", "BOOK E5 2027-02-30 09:30 first", "ERR args"),
    ("desk", "BOOK E5 2027-01-08 24:00 first", "ERR args"),
    ("desk", "BOOK E5 2027-01-08 09:30", "ERR args"),
    ("desk", "BOOK E5 2027-01-08 09:30{" lost".repeat(21)}", "ERR args"),
    ("desk", "BOOK B2 2027-01-06 09:30 visa", "ERR service"),
    ("desk", "BOOKINGS today", "ERR args"),
    ("desk", "BOOKINGS 2027-01-07 2027-01-08", "ERR args"),
    ("desk", "BOOK AZ-09{"E".repeat(15)} 9999-12-31 23:59 first", "OK"),
    ("desk", "BOOKINGS 9999-12-31", "OK 1 / AZ-09{"E".repeat(15)} 23:59 expected first"),
    ("desk", "BOOKINGS 0001-01-01", "OK 0"),
  ])
}

test "a booking is missed once its late grace period or its date is over" {
  (date, time_of_day, line) = each(
    ("2027-01-07", "10:10:30", "OK 2 / A 10:00 expected lost / B 23:55 expected lost"),
    ("2027-01-07", "10:10:30.001", "OK 2 / A 10:00 missed lost / B 23:55 expected lost"),
    ("2027-01-07", "23:59:59.999", "OK 2 / A 10:00 missed lost / B 23:55 expected lost"),
    ("2027-01-08", "00:00", "OK 2 / A 10:00 missed lost / B 23:55 missed lost"),
  )
  var office = TestOffice.on("2027-01-07")
  office.expect_replies([
    ("desk", "BOOK A 2027-01-07 10:00:30 lost", "OK"),
    ("desk", "BOOK B 2027-01-07 23:55 lost", "OK"),
  ])
  office.set_date(date)
  office.set_time(time_of_day)
  office.expect_replies([("desk", "BOOKINGS 2027-01-07", line)])
}

test "only a booking for today can arrive" {
  var office = office_with_a_book()
  office.expect_replies([
    ("desk", "ARRIVE", "ERR args"),
    ("desk", "ARRIVE b2", "ERR args"),
    ("desk", "ARRIVE B2{" lost".repeat(21)}", "ERR args"),
    ("desk", "ARRIVE E5 visa", "ERR service"),
    ("desk", "ARRIVE E5", "ERR missing"),
    ("desk", "ARRIVE D-4", "ERR not_today"),
    ("desk", "QUEUE", "OK 0"),
  ])
}

// Returns the same office once C3 has come late as party 1, and half of B2 early as party 2.
fn office_with_arrivals() -> TestOffice {
  var office = office_with_a_book()
  office.expect_replies([("desk", "ARRIVE C3", "OK 1 late"), ("desk", "ARRIVE B2 renewal", "OK 2")])
  office
}

test "a booking is checked in once, with those who came, and still lists those who were booked" {
  var office = office_with_arrivals()
  office.expect_replies([
    ("desk", "ARRIVE C3", "OK 1 already"),
    ("desk", "ARRIVE B2 first", "OK 2 already"),
    ("desk", "CANCEL B2", "ERR used"),
    ("desk", "BOOK B2 2027-01-07 09:30 renewal child", "OK"),
    ("desk", "QUEUE", "OK 2 / 1 waiting walk_in lost / 2 waiting early renewal"),
    ("desk", "APPOINTMENT 09:30 first", "OK 3"),
    (
      "desk",
      "BOOKINGS",
      "OK 3 / C3 08:45 here 1 lost / B10 09:30 expected first / B2 09:30 here 2 renewal child",
    ),
  ])
}

test "a booking that has been served is used, but one that has left can arrive again" {
  var office = office_with_arrivals()
  office.expect_replies([
    ("ann", "SIGNIN 1 first+renewal+lost", "OK free"),
    ("ann", "CALL", "OK 1 lost"),
    ("ann", "SERVE 1", "OK"),
    ("ann", "DONE 1", "OK"),
    ("ann", "CALL", "OK 2 renewal"),
    ("ann", "DEFER 2 photo", "OK 09:40"),
  ])

  office.expect_replies([
    ("desk", "BOOK C3 2027-01-07 08:45 lost", "OK"),
    ("desk", "ARRIVE C3", "ERR used"),
    ("desk", "CANCEL C3", "ERR used"),
    ("desk", "ARRIVE B2", "OK 2 already"),
    ("desk", "CANCEL B2", "ERR used"),
    ("desk", "QUEUE", "OK 1 / 2 away 09:40 renewal"),
    ("desk", "LEAVE 2", "OK"),
    (
      "desk",
      "BOOKINGS",
      "OK 3 / C3 08:45 served lost / B10 09:30 expected first / B2 09:30 left renewal child",
    ),
    ("desk", "ARRIVE B2", "OK 3"),
    ("desk", "QUEUE", "OK 1 / 3 waiting early renewal child"),
  ])
}

test "a booking that's canceled is gone, and its reference can be booked again" {
  var office = office_with_a_book()
  office.expect_replies([
    ("desk", "CANCEL", "ERR args"),
    ("desk", "CANCEL d-4", "ERR args"),
    ("desk", "CANCEL D-4 B2", "ERR args"),
    ("desk", "CANCEL E5", "ERR missing"),
    ("desk", "CANCEL D-4", "OK"),
    ("desk", "CANCEL D-4", "ERR missing"),
    ("desk", "BOOK D-4 2027-01-11 10:00 urgent", "OK"),
    ("desk", "BOOKINGS 2027-01-08", "OK 0"),
    ("desk", "BOOKINGS 2027-01-11", "OK 1 / D-4 10:00 expected urgent"),
  ])
}

test "a booking can be canceled once its party has left, or the office has been emptied" {
  var office = office_with_arrivals()
  office.expect_replies([("desk", "LEAVE 1", "OK"), ("desk", "CANCEL C3", "OK")])
  office.set_date("2027-01-08")
  office.expect_replies([
    ("desk", "CANCEL B2", "OK"),
    ("desk", "BOOKINGS 2027-01-07", "OK 1 / B10 09:30 missed first"),
  ])
}

test "a booking can't arrive in a full room, but one that's in it is still told its number" {
  var office = office_with_arrivals()
  for _ in 2..1_000 {
    _ = office.state.check_in([Member { needs: [:lost] }], :walk_in(:no_appointment, office.now))
  }

  office.expect_replies([("desk", "ARRIVE B10", "ERR full"), ("desk", "ARRIVE B2", "OK 2 already")])
  expect office.reception("BOOKINGS").contains("B10 09:30 expected first")
}

test "a wrong date removes no booking, and a number from before it isn't taken for a new party's" {
  var office = TestOffice.on("2027-01-07")
  office.expect_replies([
    ("desk", "BOOK A 2027-01-07 09:00 renewal", "OK"),
    ("desk", "BOOK B 2027-01-07 16:00 lost", "OK"),
    ("desk", "BOOK C 2027-01-08 09:00 first", "OK"),
    ("desk", "ARRIVE A", "OK 1"),
  ])
  office.set_date("2028-01-07")
  expect office.reception("WALKIN lost") == "OK 1"

  office.set_date("2027-01-07")
  office.expect_replies([
    ("desk", "BOOKINGS", "ERR date"),
    ("desk", "BOOK A 2027-01-07 09:00 renewal", "ERR date"),
    ("desk", "ARRIVE A", "ERR date"),
    ("desk", "CANCEL B", "ERR date"),
    ("desk", "NEWDAY 2027-01-07", "OK"),
    ("desk", "BOOKINGS", "OK 2 / A 09:00 left renewal / B 16:00 expected lost"),
    ("desk", "WALKIN child", "OK 1"),
    ("desk", "ARRIVE A", "OK 2"),
  ])

  office.set_date("2027-01-08")
  office.expect_replies([
    ("desk", "BOOKINGS 2027-01-07", "OK 2 / A 09:00 left renewal / B 16:00 missed lost"),
    ("desk", "ARRIVE B", "ERR not_today"),
    ("desk", "ARRIVE C", "OK 1"),
  ])
}

// Books 500 renewals at 10:00 on each of this many dates from today, as R00001 and so on. It edits
// the state in place, since sending each request would copy all the edits so far.
fn TestOffice.fill_dates(edit self, count: Int) {
  ten = time.TimeOfDay { hour: 10, minute: 0, second: 0, ms: 0 }
  for i in 0..500 * count {
    date = time.date(@now + 24h * (i / 500))
    booking = Booking { date, time: ten, members: [Member { needs: [:renewal] }] }
    @state.book("R{(i + 1).zero_pad(5)}", booking)
  }
}

test "a date has room for 500 bookings" {
  var office = TestOffice.on("2027-01-07")
  office.fill_dates(1)
  office.expect_replies([
    ("desk", "BOOK X 2027-01-07 11:00 lost", "ERR full"),
    ("desk", "BOOK R00500 2027-01-07 10:00 renewal", "OK"),
    ("desk", "BOOK R00500 2027-01-07 11:00 renewal", "ERR booked"),
    ("desk", "BOOK X 2027-01-08 11:00 lost", "OK"),
    ("desk", "CANCEL R00500", "OK"),
    ("desk", "BOOK R00500 2027-01-07 11:00 renewal", "OK"),
  ])
  office.set_date("2027-01-08")
  expect office.reception("BOOK Y 2027-01-07 11:00 lost") == "ERR past"
}

test "a full book only makes room by dropping its first booking, once that one's date is past" {
  var office = TestOffice.on("2027-01-07")
  office.fill_dates(40)
  expect office.reception("BOOK X 2027-03-01 10:00 lost") == "ERR full"

  office.set_date("2027-01-08")
  expect office.reception("BOOK X 2027-01-09 10:00 lost") == "ERR full"
  expect office.reception("BOOK R00001 2027-01-07 10:00 renewal") == "OK"
  expect office.reception("BOOKINGS 2027-01-07")
    .starts_with("OK 500\nR00001 10:00 missed renewal\n")
  expect office.reception("BOOK X 2027-03-01 10:00 lost") == "OK"
  expect office.reception("BOOKINGS 2027-01-07")
    .starts_with("OK 499\nR00002 10:00 missed renewal\n")
}

test "the first booking is the first by date, then by time and then by reference" {
  var office = TestOffice.on("2027-01-05")
  for booking in [
    "A 2027-01-06 08:00",
    "B 2027-01-05 10:00",
    "C2 2027-01-05 09:00",
    "C10 2027-01-05 09:00",
  ] {
    expect office.reception("BOOK {booking} lost") == "OK"
  }

  office.set_date("2027-01-07")
  office.fill_dates(39)
  for i in 0..496 {
    expect office.reception("BOOK S{i} 2027-03-01 10:00 lost") == "OK"
  }

  office.expect_replies([
    ("desk", "BOOK W 2027-03-02 10:00 lost", "OK"),
    ("desk", "BOOKINGS 2027-01-05", "OK 2 / C2 09:00 missed lost / B 10:00 missed lost"),
    ("desk", "BOOK X 2027-03-02 10:00 lost", "OK"),
    ("desk", "BOOKINGS 2027-01-05", "OK 1 / B 10:00 missed lost"),
    ("desk", "BOOK Y 2027-03-02 10:00 lost", "OK"),
    ("desk", "BOOKINGS 2027-01-06", "OK 1 / A 08:00 missed lost"),
    ("desk", "BOOK Z 2027-03-02 10:00 lost", "OK"),
    ("desk", "BOOK A 2027-03-02 10:00 lost", "ERR full"),
  ])
}
