fn report_at(minute: Int, seen: stays.Seen) -> Report {
  at = Moment.epoch() + 1m * minute
  Report { sighting: Sighting { at, lot: "north", seen }, by: "gate", received: at }
}

test "a car at its limit of reports can still leave" {
  car = Car { airline: "kite", plate: Plate.read("AB1") else panic("that's a plate") }
  var parking = Parking {}
  for minute in 1..max_reports_per_car {
    parking.reports.insert(("kite", "AB1", "{minute}"), report_at(minute, :present))
  }

  parking.add(car, "last", report_at(20_000, :present))
  parking.add(car, "leaves", report_at(20_001, :exit))
  expect parking.add(car, "returns", report_at(20_002, :entry)) fails error.Error {
    status: 409,
    ..,
  }
}
