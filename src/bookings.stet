// An appointment in the book, and where it stands.
import time
import ./office { Office }
import ./parties { Number }
import ./services { Members, members_text }

const reference_chars = ascii_set_where(c => c is 'A'..='Z' | '0'..='9' | '-')

// What the protocol calls REF. No two bookings have the same one, whatever their dates.
pub type Reference = Text where 1 <= it.size <= 20 and it.bytes.all(c => reference_chars.has(c))

// Whether a booking's party is in the office isn't saved here. The party names its booking, so
// LEAVE, midnight and NEWDAY needn't touch the book, and a number can't outlive its party.
pub type Progress = booked | checked_in | served

pub data Booking {
  date: time.Date,
  time: time.TimeOfDay,
  members: Members,
  progress: Progress = :booked,
}

// What BOOKINGS says of a booking.
pub type Standing = expected | missed | here(Number) | served | left

// `party` is the one in the office that checked in with this booking, if there is one.
pub fn Booking.standing(self, party: Number?, office: Office, now: Moment) -> Standing {
  match @progress {
    :booked => if @is_over(office, now) { :missed } else { :expected }
    :checked_in => if party is some(number) { :here(number) } else { :left }
    :served => :served
  }
}

fn Booking.is_over(self, office: Office, now: Moment) -> Bool {
  today = office.date(now)
  @date < today or (@date == today and now > office.today_at(@time, now) + office.policy.late_grace)
}

// Drops the seconds. This is the time as it was booked, even if a clock change skips it.
pub fn Booking.clock_text(self) -> Text { "{@time.hour.zero_pad(2)}:{@time.minute.zero_pad(2)}" }

pub fn Booking.is_listed_like(self, other: Booking) -> Bool {
  @date == other.date
    and @clock_text() == other.clock_text()
    and members_text(@members) == members_text(other.members)
}
