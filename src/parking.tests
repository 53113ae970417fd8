fn report_at(minute: Int, seen: stays.Seen) -> Report {
  at = Moment.epoch() + 1m * minute
  Report { sighting: Sighting { at, lot: "north", seen }, by: "gate", received: at }
}

test "a car at its limit of reports can still leave" {
  car = Car { airline: "kite", plate: Plate.read("AB1") else panic("that's a plate") }
  var parking = Parking {}
  for minute in 1..max_reports_per_car {
    parking.reports.insert(("kite", "AB1", "{minute}"), report_at(minute, :present))
  }

  parking.add(car, "last", report_at(20_000, :present))
  parking.add(car, "leaves", report_at(20_001, :exit))
  expect parking.add(car, "returns", report_at(20_002, :entry)) fails error.Error {
    status: 409,
    ..,
  }
}

test "a report can be withdrawn, and not edited, restored or removed" {
  key = ("kite", "AB1", "1")
  var before = Parking {}
  before.reports.insert(key, report_at(0, :entry))
  var withdrawn = copy before, edited = copy before, removed = copy before
  withdrawn.reports.put(key, Report { ..report_at(0, :entry), withdrawn: Moment.epoch() })
  edited.reports.put(key, report_at(1, :entry))
  removed.reports.remove(key)
  expect withdrawn.keeps_reports_of(before) and not before.keeps_reports_of(withdrawn)
  expect not edited.keeps_reports_of(before) and not removed.keeps_reports_of(before)
}
