import ./helpers

fn moment(text: Str) -> Moment { time.parse(text) else panic("not a time") }

fn office_in(zone_rule: Str) -> Office {
  time_zone = zone.parse_posix(zone_rule) else panic("not a zone")
  Office { policy: helpers.usual_policy, time_zone }
}

const sydney = "AEST-10AEDT,M10.1.0,M4.1.0/3"

fn today_in_sydney(time_of_day: Str, now: Str) -> Moment {
  office_in(sydney)
    .today_at(time.TimeOfDay.parse(time_of_day) else panic("not a time"), moment(now))
}

test "a time is on the office's date, and not UTC's" {
  expect today_in_sydney("11:30", "2027-01-06T22:00:00Z") == moment("2027-01-07T00:30:00Z")
}

test "a time that a clock change repeats or skips is read as the later one" {
  expect today_in_sydney("02:30", "2027-04-04T00:00:00Z") == moment("2027-04-03T16:30:00Z")
  expect today_in_sydney("02:30", "2027-10-03T00:00:00Z") == moment("2027-10-02T16:30:00Z")
}

test "a day ends just before the office's next date, even if the clocks change" {
  santiago = "<-04>4<-03>,M9.1.6/24,M4.1.6/24"  // Its clocks change at midnight.
  (zone_rule, day, end) = each(
    (sydney, "2027-01-07", "2027-01-07T12:59:59.999Z"),
    (sydney, "2027-04-04", "2027-04-04T13:59:59.999Z"),
    (sydney, "2027-10-03", "2027-10-03T12:59:59.999Z"),
    (santiago, "2027-04-03", "2027-04-04T03:59:59.999Z"),
    (santiago, "2027-09-04", "2027-09-05T03:59:59.999Z"),
  )
  expect office_in(zone_rule).day_end(time.Date.parse(day) else panic("not a date")) == moment(end)
}
