test "each month begins as the one before it ends, and has just its own moments" {
  first = YearMonth { year: 1969, month: 1 }
  for month in first.through(YearMonth { year: 2400, month: 12 }) {
    Span { start, end } = span_of(month)
    next = month.plus_months(1) else panic("that's before the year 9999")
    expect span_of(next).start == end
    expect month_of(start_of_minute(start)) == month
      and month_of(start_of_minute(end) - 1us) == month
  }
}
