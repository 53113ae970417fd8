// The route that lists a month's disputed trips, so that they can be settled.
import json { Json }
import time { YearMonth }
import server/http { Request }
import server/verbs { Verbs }
import ./access { Manager }
import ./bills
import ./state { database }
import ./stays { Seen, Sighting }
import ./trips { JudgedTrip }

pub fn add_routes(edit router: http.Router<Text>) {
  // Every trip of the largest month may be disputed.
  router.with(http.Options { cpu: 3s }, group => {
    group.read("GET /airlines/:airline/disputed-trips/:month", list)
  })
}

data ReportReply is Json { id: Text, at: Moment, lot: Text, seen: Seen }

data TripReply is Json {
  plate: Text,
  lot: Text,
  entry: Moment,
  exit: Moment,
  reports: List<ReportReply>,
  missed_at: Moment?,
}

data TripsReply is Json { trips: List<TripReply> }

fn list(manager: Manager, request: Request, month: YearMonth) -> TripsReply {
  now = Clock.now()
  database.read(request, state => {
    _ = bills.period_and_terms(state, manager.airline, month, now)  // to fail as a statement does

    var found = List<TripReply>()
    for plate, rows in state.parking.disputed_in(manager.airline, month).group_by(it => it.0) {
      // Two sweeps can dispute a trip of every car, whose reports then needn't be read.
      var by_time = List<Sighting>(), ids = Map<Sighting, Text>()
      if rows.any(((_, it)) => it.is_contradicted) {
        by_time = state.parking.sightings_of((manager.airline, plate))
        by_time.sort_by(it => (it.at, it.lot[..], it.seen.name))
        ids = state.parking.report_ids((manager.airline, plate))
      }

      for (_, judged) in rows { found.push(describe(plate, judged, by_time, ids)) }
    }

    found.sort_by(it => (it.entry, it.plate[..], it.lot[..]))
    TripsReply { trips: found }
  })
}

// `by_time` has the car's sightings that count, in the order that they're shown.
fn describe(
  plate: Str,
  judged: JudgedTrip,
  by_time: [Sighting],
  ids: Map<Sighting, Text>,
) -> TripReply {
  JudgedTrip { trip, lost_at, .. } = judged
  reports = trip.part_of(by_time)
    .filter(it => trip.is_disputed_by(it))
    .map(it => ReportReply { id: ids[it], at: it.at, lot: it.lot, seen: it.seen })
  TripReply {
    plate,
    lot: trip.lot,
    entry: trip.entry,
    exit: trip.exit,
    reports,
    missed_at: lost_at,
  }
}
