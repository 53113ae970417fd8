// Looks up a car's reports and stays, and a month's stays and disputed trips.
part of parking

// Returns each report with its id, in the order that they arrived.
pub fn Parking.reports_of(self, car: Car) -> List<(Text, Report)> {
  claim every (id, report) in result { @reports.row((car.airline, "{car.plate}", id)) == report }

  @reports.all().under(car.key()).to_list().map((((_, _, id), report)) => (id, report))
}

pub fn Parking.stays_of(self, car: Car) -> List<Stay> {
  claim every stay in result {
    any (key, stored) in @stays.entries() { (key.0, key.1) == car.key() and stored == stay }
  }

  @stays.all().under(car.key()).values()
}

// Returns the airline's stays that are at least partly in the month, each with its plate.
pub fn Parking.stays_in(self, airline: Str, month: YearMonth) -> List<(Text, Stay)> {
  // The indexes find what a search of the whole table would: each stay once, and no other
  // airline's.
  claim is_permutation(result, @search(airline, month).map(row => (row.0.1, row.1)))

  ended = @stays.all_with_key(it => it.ended, (airline, month)).to_list()
  parked = @stays
    .all_with_key(it => it.parked, airline)
    .to_list()
    .filter(((_, stay)) => month_of(stay.began) <= month)

  prove every (key, stay) in @stays.entries() {
    if is_wanted((key, stay), airline, month) {
      if stay.ending is :still_parked {
        @stays.rows_with(it => it.parked, airline).has(key) and parked.has((key, stay))
      } else {
        @stays.rows_with(it => it.ended, (airline, month)).has(key) and ended.has((key, stay))
      }
    }
  }

  prove every row in ended {
    @stays.entries().has(row)
      and is_wanted(row, airline, month)
      and row.1.ending is not :still_parked
  }

  prove every row in parked {
    @stays.entries().has(row) and is_wanted(row, airline, month) and row.1.ending is :still_parked
  }

  proof lookups.finds_each_once(
    ended + parked,
    @stays.entries(),
    row => is_wanted(row, airline, month),
  )

  (ended + parked).map((((_, plate, _), stay)) => (plate, stay))
}

pub spec fn Parking.search(self, airline: Str, month: YearMonth) -> [(RowKey, Stay)] {
  @stays.entries().filter(row => is_wanted(row, airline, month))
}

spec fn is_wanted(row: (RowKey, Stay), airline: Str, month: YearMonth) -> Bool {
  row.0.0 == airline and touches(row.1, month)
}

spec fn touches(stay: Stay, month: YearMonth) -> Bool {
  month_of(stay.began) <= month
    and (stay.ending is :still_parked or month <= month_of(stay.last_seen))
}

// Returns the stays of the cars that should be in the lot, each with its airline and plate.
pub fn Parking.parked_in(self, lot: Str) -> List<(Text, Text, Stay)> {
  @stays
    .all_with_key(it => it.parked_in, lot)
    .to_list()
    .map((((airline, plate, _), stay)) => (airline, plate, stay))
}

// Returns the airline's disputed trips that are at least partly in the month, each with its plate.
pub fn Parking.disputed_in(self, airline: Str, month: YearMonth) -> List<(Text, JudgedTrip)> {
  claim is_permutation(
    result,
    @trips.entries()
      .filter(row => is_disputed_in(row, airline, month))
      .map(row => (row.0.1, row.1)),
  )

  rows = @trips.all_with_key(it => it.disputed, (airline, month)).to_list()

  proof lookups.finds_each_once(rows, @trips.entries(), row => is_disputed_in(row, airline, month))
  rows.map((((_, plate, _), trip)) => (plate, trip))
}

spec fn is_disputed_in(row: (RowKey, JudgedTrip), airline: Str, month: YearMonth) -> Bool {
  JudgedTrip { trip, is_contradicted, lost_at } = row.1
  row.0.0 == airline
    and (is_contradicted or lost_at is not none)
    and month_of(trip.entry) <= month <= month_of(trip.exit)
}

pub fn Parking.count_disputed_in(self, airline: Str, month: YearMonth) -> Int {
  @trips.count_by(it => it.disputed, (airline, month))
}

// Returns the id of the report of this very sighting, if there has been one.
pub fn Parking.find(self, car: Car, sighting: Sighting) -> Text? {
  claim if result is some(id) {
    @reports.row((car.airline, "{car.plate}", id))?.sighting == sighting
  } else {
    every (key, report) in @reports.entries() {
      (key.0, key.1) != car.key() or report.sighting != sighting
    }
  }

  for row in @reports.all().under(car.key()) {
    if row.value().sighting == sighting { return row.key().2 }
  }

  none
}
