// Changes the clock and the zone of a scene's machine.
import time
import tzdata
import server/scenarios { move_clock, write_file }

pub const zone_file = "/etc/localtime"

// The last two would be read as zones if they were in TZ.
pub const rubbish = ["", "rubbish", "TZif2", "UTC0", "rubbish5"]

pub fn set_zone(name: Str) {
  write_file(zone_file, tzdata.tzif(name) else panic("not a zone"))
}

// Sets the machine's clock to a time in UTC, such as "2027-03-02T09:00".
pub fn set_clock(utc: Str) {
  move_clock((time.parse("{utc}:00Z") else panic("not a time")) - Clock.now())
}

// Sets the machine's date, and leaves its time of day as it is.
pub fn set_date(date: Str) {
  wanted = time.Date.parse(date) else panic("not a date")
  move_clock(24h * time.days_between(time.date(Clock.now()), wanted))
}
