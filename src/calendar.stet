// Relates clock times to the minutes and months that are billed. All of it is in UTC.
import time { YearMonth }
import ./cover { Minute }

const ms_per_minute = 60_000

// The minute that a moment is in. Seconds are dropped from both ends of a stay.
pub fn minute_of(at: Moment) -> Minute {
  claim result * 60_000 <= at.ms() < (result + 1) * 60_000

  at.ms().floor_div(ms_per_minute)
}

pub fn start_of_minute(minute: Minute) -> Moment { Moment.from_ms(minute * ms_per_minute) }

pub fn month_of(at: Moment) -> YearMonth { time.date(at).year_month() }
