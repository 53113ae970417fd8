// Works out a car's stays and trips afresh, from all of its reports and the sweeps.
part of parking

// This takes just the reports, so that a proof can tell that storing rows leaves its result alone.
fn seen_in(reports: Reports, cars: [CarKey]) -> List<SeenCar> {
  cars.map(car => SeenCar { plate: car.1, sightings: counted(reports, car) })
}

// Which of a car's trips to follow through the sweeps.
pub type Following =
  | new_trips  // after a report, since a gate may be waiting, and the car may have years of trips
  | all_trips  // at startup, since an older build may have stored them

// Works out the cars' rows afresh, and stores them. A report and startup both go through this.
pub fn Parking.rebuild(edit self, cars: [CarKey], following: Following) {
  claim every car in cars {
    any rows in (old self).rows_for(cars, following) {
      rows.car == car
        and @holds(rows)
        and gaps.are_filled_from(
          rows.stays,
          stays.rebuild(counted(@reports, car)),
          counted(@reports, car),
          car.1,
          @sweeps,
        )
    }
  }

  claim @differs_only_for(old self, cars)

  rebuilt = @rows_for(cars, following)
  for done, rows in rebuilt {
    invariant every car in cars[..done] {
      any it in rebuilt { it.car == car and @holds(it) }
    }

    replace_rows(edit @stays, rows.car, rows.stays)
    replace_rows(edit @open_stays, rows.car, rows.open)
    replace_rows(edit @trips, rows.car, rows.trips)
  }
}

// The rows that follow from a car's reports and from the sweeps.
data CarRows { car: CarKey, stays: List<Stay>, open: List<OpenStay>, trips: List<JudgedTrip> }

fn Parking.rows_for(self, cars: [CarKey], following: Following) -> List<CarRows> {
  claim result.size == cars.size
  claim every i, rows in result {
    rows.car == cars[i] and rows.stays == gaps.rebuild(seen_in(@reports, cars), @sweeps)[i].stays
  }

  claim every rows in result {
    trips.are_judged_from(rows.trips, trips.find(counted(@reports, rows.car)))
  }

  seen = seen_in(@reports, cars)
  drafts = List.filled_by(cars.size, i => trips.Draft {
    plate: seen[i].plate,
    trips: trips.find(seen[i].sightings),
    known: @known_trips(cars[i], following),
  })

  found = trails.follow(drafts.flat_map(it => it.searches()), @sweeps)
  var rows = List<CarRows>()
  for i, filled in take gaps.rebuild(seen, @sweeps) {
    rows.push(CarRows {
      car: cars[i],
      stays: filled.stays,
      open: filled.open,
      trips: drafts[i].judged(found),
    })
  }

  rows
}

// The stored trips that won't be followed again, each with its `lost_at`.
fn Parking.known_trips(self, car: CarKey, following: Following) -> Map<Trip, Moment?> {
  match following {
    :new_trips => Map.of(@trips.all().under(car).values(), it => (it.trip, it.lost_at))
    :all_trips => Map()
  }
}

// Only writes the rows that differ.
fn replace_rows<T: Copy + Owned + Equal, By: store.Indexes<RowKey, T>>(
  edit rows: store.Table<RowKey, T, store.InMemory, By>,
  car: CarKey,
  rebuilt: [T],
) {
  claim every key: RowKey {
    rows.row(key) == if (key.0, key.1) == car { rebuilt.get(key.2) } else { (old rows).row(key) }
  }

  spare = rows.all().under(car).keys().filter(key => not (0 <= key.2 < rebuilt.size))
  prove every key: RowKey {
    if rows.row(key) is not none and (key.0, key.1) == car and not (0 <= key.2 < rebuilt.size) {
      spare.has(key)
    }
  }

  for done, extra in spare {
    invariant every key: RowKey {
      rows.row(key) == if spare[..done].has(key) { none } else { (old rows).row(key) }
    }

    rows.remove(extra)
  }

  for position, row in rebuilt {
    invariant every key: RowKey {
      if (key.0, key.1) != car {
        rows.row(key) == (old rows).row(key)
      } else if not (position <= key.2 < rebuilt.size) {
        rows.row(key) == rebuilt.get(key.2)
      }
    }

    place = (car.0, car.1, position)
    if rows.get(place) != row { rows.put(place, row) }
  }
}

// The car's stored stays and trips are just these.
spec fn Parking.holds(self, rows: CarRows) -> Bool {
  every key: RowKey {
    if (key.0, key.1) == rows.car {
      @stays.row(key) == rows.stays.get(key.2) and @trips.row(key) == rows.trips.get(key.2)
    }
  }
}

// No report or sweep changed, nor any other car's stays or trips.
spec fn Parking.differs_only_for(self, before: Parking, cars: [CarKey]) -> Bool {
  identical(@reports, before.reports) and identical(@sweeps, before.sweeps) and every key: RowKey {
    cars.has((key.0, key.1))
      or (@stays.row(key) == before.stays.row(key) and @trips.row(key) == before.trips.row(key))
  }
}
