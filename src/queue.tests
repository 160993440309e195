import ./helpers { TestOffice, uneven_policy }

test "due appointments go first, then walk-ins, then early arrivals" {
  var office = TestOffice {}
  office.check_in([
    ("08:00", "APPOINTMENT 11:00 lost"),
    ("08:01", "WALKIN lost"),
    ("08:02", "APPOINTMENT 10:30 lost"),
    ("09:00", "APPOINTMENT 10:00 lost"),
    ("09:30", "WALKIN lost"),
    ("10:00", "APPOINTMENT 09:55 lost"),
  ])
  expect office.calling_order() == [6, 4, 2, 5, 3, 1]
}

test "an appointment passes the walk-ins five minutes before its time, but not one that's due" {
  var office = TestOffice {}
  office.check_in([
    ("09:00", "APPOINTMENT 10:00 lost"),
    ("09:50", "WALKIN lost"),
    ("09:54", "APPOINTMENT 09:54 lost"),
  ])
  office.set_time("09:54:59.999")
  expect office.calling_order() == [3, 2, 1]
  office.set_time("09:55")
  expect office.calling_order() == [3, 1, 2]
}

test "a party that's more than ten minutes late queues as a walk-in from when it came" {
  var office = TestOffice {}
  office.check_in([("10:05", "WALKIN lost")])
  office.set_time("10:10")
  expect office.reception("APPOINTMENT 10:00 lost") == "OK 2"
  office.set_time("10:10:00.001")
  expect office.reception("APPOINTMENT 10:00 lost") == "OK 3 late"
  office.check_in([("10:11", "WALKIN lost")])

  office.set_time("12:00")
  expect office.calling_order() == [2, 1, 3, 4]
}

test "a family has a head start among the walk-ins, but not among appointments" {
  var office = TestOffice {}
  office.check_in([
    ("09:00", "WALKIN lost"),
    ("09:01", "WALKIN lost+urgent"),
    ("09:10", "WALKIN lost child"),
    ("09:10", "APPOINTMENT 09:10 lost child"),
    ("09:10", "APPOINTMENT 09:09 lost"),
  ])
  expect office.calling_order() == [5, 4, 1, 3, 2]
}

test "appointments for the same time go in order of arrival" {
  var office = TestOffice {}
  office.check_in([("09:00", "APPOINTMENT 10:00 lost"), ("10:00", "APPOINTMENT 10:00 lost")])
  expect office.calling_order() == [1, 2]
}

test "an appointment's seconds count for its order, but aren't shown" {
  var office = TestOffice.on("2027-01-07")
  office.expect_replies([
    ("desk", "APPOINTMENT 09:30:45 lost", "OK 1"),
    ("desk", "APPOINTMENT 09:30:15 first", "OK 2"),
    ("desk", "QUEUE", "OK 2 / 2 waiting early first / 1 waiting early lost"),
    ("desk", "APPOINTMENT 9:30 lost", "ERR args"),
  ])
  expect office.reception("WHY 1").contains("their 09:30 appointment")
}

test "with other periods, a family passes just the walk-ins that came within its head start" {
  var office = TestOffice { policy: uneven_policy }
  office.check_in([
    ("09:00", "WALKIN lost"),
    ("09:00:00.001", "WALKIN lost"),
    ("09:41", "WALKIN lost child"),
  ])
  expect office.calling_order() == [1, 3, 2]
}

test "with other periods, an appointment counts from its early grace to its late grace" {
  var office = TestOffice { policy: uneven_policy }
  office.check_in([("09:00", "APPOINTMENT 10:00 lost"), ("09:01", "WALKIN lost")])
  office.set_time("09:42:59.999")
  expect office.calling_order() == [2, 1]
  office.set_time("09:43")
  expect office.calling_order() == [1, 2]

  office.check_in([("10:03", "APPOINTMENT 10:00 lost"), ("10:03:00.001", "APPOINTMENT 10:00 lost")])
  expect office.calling_order() == [1, 3, 2, 4]
}

test "however long the periods are, nobody passes a due appointment" {
  var office = TestOffice {
    policy: Policy { ..uneven_policy, early_grace: 12h, family_head_start: 12h },
  }

  office.check_in([
    ("00:00", "WALKIN lost child"),
    ("00:00", "APPOINTMENT 10:01 lost child"),
    ("10:00", "APPOINTMENT 10:00 lost"),
  ])
  expect office.calling_order() == [3, 2, 1]
}
