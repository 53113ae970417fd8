// The limits on a report's or a sweep's time, on a car's reports, and on a month's stays.
part of parking

// How far a gate's clock may run ahead, and how late it may report. A time outside these comes from
// a wrong clock, and could bill a car for years.
const max_ahead = 5m
const max_delay = 24h * 366

// These keep the work of one request small enough to finish.
pub data Limits {
  reports_per_car: Size = 10_000,
  stays_per_month: Size = 50_000,  // for one airline
}

fn check_time(at: Moment, received: Moment) {
  if at > received + max_ahead {
    fail error.new(422, "That time is in the future.", code: "in_the_future")
  }

  if at < received - max_delay {
    fail error.new(422, "That time is over a year ago.", code: "too_old")
  }
}

// Fails if the report, which was just added, passed a limit. `before` are the car's stays without
// it.
fn Parking.check_limits(self, car: Car, report: Report, before: [Stay], limits: Limits) {
  after = @stays_of(car)

  // A stay can always be settled, or a car at its limit would hold up its airline's bills.
  if @reports.count_under(car.key()) > limits.reports_per_car
      and not doubts.settles_a_stay(report.sighting.seen, before, after) {
    fail error.conflict("That car has too many reports.", code: "too_many_reports")
  }

  fuller = months_with_more(before, after, month_of(report.received + max_ahead))
  if fuller.any(month => @count_stays_in(car.airline, month) > limits.stays_per_month) {
    fail error.conflict("That airline has too many stays in a month.", code: "too_many_stays")
  }
}

// The months in which a car has more stays than it had. A parked car's stay runs through `latest`.
fn months_with_more(before: [Stay], after: [Stay], latest: YearMonth) -> List<YearMonth> {
  var same = 0
  while same < before.size and after.get(same) == before[same] { same += 1 }
  had = before[same..].flat_map(stay => months_of(stay, latest))
  now_has = after[same..].flat_map(stay => months_of(stay, latest))
  Set.of(now_has)
    .keys()
    .filter(month => now_has.count(it => it == month) > had.count(it => it == month))
}

fn months_of(stay: Stay, latest: YearMonth) -> List<YearMonth> {
  last = if stay.ending is :still_parked { latest } else { month_of(stay.last_seen) }
  calendar.months_between(month_of(stay.began), last)
}

// This reads no rows, since every other writer waits for it.
fn Parking.count_stays_in(self, airline: Str, month: YearMonth) -> Int {
  parked = @stays.all_by(it => it.parked_since).under(airline).through((airline, month)).count()
  parked + @stays.count_by(it => it.ended, (airline, month))
}
