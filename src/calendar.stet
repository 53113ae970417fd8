// Relates clock times to the minutes and months that are billed. All of it is in UTC.
import time { YearMonth }
import ./cover { Minute, Span }

const ms_per_minute = 60_000
pub const minutes_per_day = 1_440

// The minute that a moment is in. Seconds are dropped from both ends of a stay.
pub fn minute_of(at: Moment) -> Minute {
  claim result * 60_000 <= at.ms() < (result + 1) * 60_000

  at.ms().floor_div(ms_per_minute)
}

pub fn start_of_minute(minute: Minute) -> Moment { Moment.from_ms(minute * ms_per_minute) }

pub fn month_of(at: Moment) -> YearMonth { time.date(at).year_month() }

pub fn span_of(month: YearMonth) -> Span {
  Span {
    start: month.first_day().day_number() * minutes_per_day,
    end: (month.last_day().day_number() + 1) * minutes_per_day,
  }
}

// Returns the whole minutes of the month that have passed, or none if it hasn't begun.
pub fn passed_of(month: YearMonth, now: Moment) -> Span? {
  Span { start, end } = span_of(month)
  if minute_of(now) < start { none } else { Span { start, end: min(end, minute_of(now)) } }
}
