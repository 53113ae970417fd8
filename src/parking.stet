// What has been reported about each car and each lot, and the stays and trips that follow from it.
// The tables are private, so those are rebuilt whenever the reports or the sweeps change. This file
// has the tables and the changes that a caller can make, and each part in parking/ has one job.
part parking/indexes, parking/queries, parking/limits, parking/counting
part parking/rebuilding, parking/catching_up, parking/repair

import error
import time { YearMonth }
import server/store
import ./calendar { month_of }
import ./doubles
import ./doubts
import ./gaps { OpenEnd, OpenStay, SeenCar }
import ./lookups
import ./names { Plate }
import ./stays { Sighting, Stay }
import ./sweep { Sweep, SweepKey, Sweeps, Way }
import ./trails { Trails }
import ./trips { FoundTrip, JudgedTrip, Trip }

// One pass over the sweeps serves about this many rows, which are held in memory meanwhile.
const rows_per_pass = 50_000

pub data Car { airline: Text, plate: Plate }

// `by` is the id of the key that sent it. A report that was withdrawn is kept, so that an earlier
// bill can still be explained, and so that it doesn't count again if its gate repeats it.
pub data Report { sighting: Sighting, by: Text, received: Moment, withdrawn: Moment? = none }

type Reports = store.Table<(Text, Text, Text), Report>  // by airline, plate and id

// the airline and the plate
pub type CarKey = (Text, Text)

// the airline, the plate, and the position among the car's stays, open stays or trips
pub type RowKey = (Text, Text, Int)

pub type Parking {
  reports: Reports = store.Table(),
  stays: store.Table<RowKey, Stay, store.InMemory, StayIndexes> = store.Table(),

  // These are kept so that listing a month needn't read every report and sweep. A late sweep may
  // dispute any trip, so they're all here.
  trips: store.Table<RowKey, JudgedTrip, store.InMemory, TripIndexes> = store.Table(),

  pub readonly sweeps: Sweeps = Sweeps(),

  // These are kept so that a sweep needn't read every report of the thousands of cars in its lot.
  open_stays: store.Table<RowKey, OpenStay, store.InMemory, OpenIndexes> = store.Table(),
}

pub Parking is store.Tables { removed = ["disputed_trips"] }

pub fn Parking.new() -> Parking { Parking {} }

fn Car.key(self) -> CarKey { (@airline, "{@plate}") }

// `id` has to be new. A failure may leave the report added, so let it fail the whole change.
pub fn Parking.add(edit self, car: Car, id: Str, report: Report, limits: Limits = Limits {}) {
  require not @reports.has((car.airline, car.plate.text(), id))
  claim if succeeds { @reports.row((car.airline, "{car.plate}", id)) == report }
  claim if succeeds {
    @reports.differs_only_at(old @reports, (car.airline, "{car.plate}", id))
  }

  claim if succeeds {
    @has_stays_from(
      old self,
      car.key(),
      gaps.rebuild(seen_in(@reports, [car.key()]), @sweeps)[0].stays,
    )
  }

  claim if succeeds {
    @has_trips_from(old self, car.key(), trips.find(counted(@reports, car.key())))
  }

  check_time(report.sighting.at, report.received)
  before = @stays_of(car)
  @reports.insert((car.airline, "{car.plate}", id), report)
  @rebuild([car.key()], :new_trips)
  @check_limits(car, report, before, limits)
}

// Fails with 404 if the car has no such report.
pub fn Parking.withdraw(edit self, car: Car, id: Str, now: Moment) {
  claim fails == ((old @reports).row((car.airline, "{car.plate}", id)) is none)
  claim if succeeds {
    @reports.differs_only_at(old @reports, (car.airline, "{car.plate}", id))
  }

  claim if succeeds {
    @reports.row((car.airline, "{car.plate}", id))?.withdrawn is not none
  }

  claim if succeeds {
    @has_stays_from(
      old self,
      car.key(),
      gaps.rebuild(seen_in(@reports, [car.key()]), @sweeps)[0].stays,
    )
  }

  claim if succeeds {
    @has_trips_from(old self, car.key(), trips.find(counted(@reports, car.key())))
  }

  is_found = @reports.update((car.airline, "{car.plate}", id), report => {
    report.withdrawn = report.withdrawn else now
  })

  if not is_found { fail error.not_found() }
  @rebuild([car.key()], :new_trips)
}

// The key's id has to be new.
pub fn Parking.add_sweep(edit self, key: SweepKey, sweep: Sweep) {
  claim @has_same_cars_as(old self)

  check_time(key.1, sweep.received)
  @sweeps.add(key, sweep)
  @catch_up_with(key, sweep.plates)
}

// Fails with 404 if the lot has no such sweep.
pub fn Parking.withdraw_sweep(edit self, lot: Str, id: Str, now: Moment) {
  claim @has_same_cars_as(old self)

  (key, sweep) = @sweeps.withdraw(lot, id, now)
  @catch_up_with(key, sweep.plates)
}

pub fn Parking.keeps_reports_of(self, before: Parking) -> Bool {
  @reports.all_changes(before.reports, (_, old_report, new_report) => {
    was = old_report else return true
    was.withdrawn is none and new_report == Report { ..was, withdrawn: new_report?.withdrawn }
  })
}

// The car's stored stays are just these, and every other car's are as they were.
spec fn Parking.has_stays_from(self, before: Parking, car: CarKey, rebuilt: [Stay]) -> Bool {
  every key: RowKey {
    @stays.row(key)
      == if (key.0, key.1) == car { rebuilt.get(key.2) } else { before.stays.row(key) }
  }
}

// The same, for its trips and which of them a sighting disputes.
spec fn Parking.has_trips_from(self, before: Parking, car: CarKey, found: [FoundTrip]) -> Bool {
  every key: RowKey {
    if (key.0, key.1) == car {
      @trips.row(key)?.trip == found.get(key.2)?.trip
        and @trips.row(key)?.is_contradicted == found.get(key.2)?.is_contradicted
    } else {
      @trips.row(key) == before.trips.row(key)
    }
  }
}

// They differ at most in what the sweeps say.
spec fn are_alike(one: JudgedTrip?, other: JudgedTrip?) -> Bool {
  one?.trip == other?.trip and one?.is_contradicted == other?.is_contradicted
}

// No stay or trip was added or removed, and no report changed, nor which trips the reports dispute.
spec fn Parking.has_same_cars_as(self, before: Parking) -> Bool {
  identical(@reports, before.reports)
    and (every key: RowKey { are_alike(@trips.row(key), before.trips.row(key)) })
    and every key: RowKey { (@stays.row(key) is none) == (before.stays.row(key) is none) }
}
