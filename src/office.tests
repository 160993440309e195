import ./helpers

fn moment(text: Str) -> Moment { time.parse(text) else panic("not a time") }

fn today_in_sydney(time_of_day: Str, now: Str) -> Moment {
  office = Office {
    policy: helpers.usual_policy,
    time_zone: zone.parse_posix("AEST-10AEDT,M10.1.0,M4.1.0/3") else panic("not a zone"),
  }

  office.today_at(time.TimeOfDay.parse(time_of_day) else panic("not a time"), moment(now))
}

test "a time is on the office's date, and not UTC's" {
  expect today_in_sydney("11:30", "2027-01-06T22:00:00Z") == moment("2027-01-07T00:30:00Z")
}

test "a time that a clock change repeats or skips is read as the later one" {
  expect today_in_sydney("02:30", "2027-04-04T00:00:00Z") == moment("2027-04-03T16:30:00Z")
  expect today_in_sydney("02:30", "2027-10-03T00:00:00Z") == moment("2027-10-02T16:30:00Z")
}
