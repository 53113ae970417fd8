// Relates clock times to the minutes and months that are billed. All of it is in UTC.
import time { YearMonth }
import ./cover { Minute, Span }

const ms_per_minute = 60_000
pub const minutes_per_day = 1_440

// The minute that a moment is in. Seconds are dropped from both ends of a stay.
pub fn minute_of(at: Moment) -> Minute {
  claim result * 60_000 <= at.ms() < (result + 1) * 60_000

  at.ms().floor_div(ms_per_minute)
}

pub fn start_of_minute(minute: Minute) -> Moment { Moment.from_ms(minute * ms_per_minute) }

pub fn month_of(at: Moment) -> YearMonth { time.date(at).year_month() }

// Like `YearMonth.through`, which a proof knows nothing about.
pub fn months_between(first: YearMonth, last: YearMonth) -> List<YearMonth> {
  claim every month: YearMonth { result.has(month) == (first <= month <= last) }

  (from, to) = (number_of(first), number_of(last))
  months = List.filled_by(max(to + 1 - from, 0), i => {
    YearMonth { year: (from + i) / 12, month: (from + i) % 12 + 1 }
  })

  prove every month: YearMonth {
    if first <= month <= last { months[number_of(month) - from] == month }
  }

  months
}

fn number_of(month: YearMonth) -> Int { month.year * 12 + month.month - 1 }

pub fn span_of(month: YearMonth) -> Span {
  Span {
    start: month.first_day().day_number() * minutes_per_day,
    end: (month.last_day().day_number() + 1) * minutes_per_day,
  }
}

// Returns the whole minutes of the month that have passed, or none if it hasn't begun.
pub fn passed_of(month: YearMonth, now: Moment) -> Span? {
  Span { start, end } = span_of(month)
  if minute_of(now) < start { none } else { Span { start, end: min(end, minute_of(now)) } }
}

// A month's minutes are those of its own moments. `month_of` is only right for the years 0 to 9999.
pub proof fn months_match_minutes(at: Moment, month: YearMonth) {
  require -62_167_219_200_000 <= at.ms() < 253_402_300_800_000
  claim (month_of(at) < month) == (minute_of(at) < span_of(month).start)
  claim (month_of(at) <= month) == (minute_of(at) < span_of(month).end)
}
