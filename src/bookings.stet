// An appointment in the book, and where it stands.
import time
import ./office { Office }
import ./services { Members, members_text }

const reference_chars = ascii_set_where(c => c is 'A'..='Z' | '0'..='9' | '-')

// What the protocol calls REF. No two bookings have the same one, whatever their dates.
pub type Reference = Text where 1 <= it.size <= 20 and it.bytes.all(c => reference_chars.has(c))

pub data Booking { date: time.Date, time: time.TimeOfDay, members: Members }

// What BOOKINGS says of a booking.
pub type Standing = expected | missed

pub fn Booking.standing(self, office: Office, now: Moment) -> Standing {
  today = office.date(now)
  is_over = @date < today
    or (@date == today and now > office.today_at(@time, now) + office.policy.late_grace)
  if is_over { :missed } else { :expected }
}

// Drops the seconds. This is the time as it was booked, even if a clock change skips it.
pub fn Booking.clock_text(self) -> Text { "{@time.hour.zero_pad(2)}:{@time.minute.zero_pad(2)}" }

pub fn Booking.is_listed_like(self, other: Booking) -> Bool {
  @date == other.date
    and @clock_text() == other.clock_text()
    and members_text(@members) == members_text(other.members)
}
