// The office's settings. Times are kept as Moments, and are only local in requests and replies.
import time
import zone
import ./policy { Policy }

pub data Office { policy: Policy, time_zone: zone.Zone }

pub fn Office.date(self, now: Moment) -> time.Date { @time_zone.to_local(now).date }

// Returns the last millisecond before the next day begins.
pub fn Office.day_end(self, day: time.Date) -> Moment {
  claim if 0 < day.year < 9998 {
    @date(result + 1ms) > day and every moment: Moment {
      if moment <= result { @date(moment) <= day }
    }
  }

  @time_zone.start_of_day(day.plus_days(1) else panic("it's before the year 9999")) - 1ms
}

// Returns when the office's clocks show this time today. If they're changed around then, it's the
// later reading, so that the change makes nobody late.
pub fn Office.today_at(self, time_of_day: time.TimeOfDay, now: Moment) -> Moment {
  match @time_zone.to_moment(zone.LocalTime { date: @date(now), time: time_of_day }) {
    :unique(moment) | :ambiguous(_, moment) | :skipped(_, moment) => moment
  }
}

// Drops the seconds, so a deadline is never shown as later than it is.
pub fn Office.clock_text(self, moment: Moment) -> Text { @time_zone.format("%H:%M", moment) }
