// Finds the cars whose stored rows don't follow from their reports, for startup to rebuild.
part of parking

// Returns the cars that were last rebuilt by a build that read their reports differently. They come
// in batches, each small enough to rebuild in one change.
pub fn Parking.stale_cars(self) -> List<List<CarKey>> {
  @cars_in_batches()
    .map(cars => @rows_for(cars, :all_trips).filter(it => not @has_rows(it)).map(it => it.car))
    .filter(stale => not stale.is_empty())
}

// A batch is sized by its reports, since a car may have thousands.
fn Parking.cars_in_batches(self) -> List<List<CarKey>> {
  var cars = Set<CarKey>(), batches = Map<Int, List<CarKey>>(), reports_read = 0
  for row in @reports.all() {
    (airline, plate, _) = row.key()
    if cars.add((airline, plate)) {
      batches.get_or_insert(reports_read / rows_per_pass, []).push((airline, plate))
    }

    reports_read += 1
  }

  batches.values()
}

fn Parking.has_rows(self, rows: CarRows) -> Bool {
  @stays.all().under(rows.car).values() == rows.stays
    and @open_stays.all().under(rows.car).values() == rows.open
    and @trips.all().under(rows.car).values() == rows.trips
}
