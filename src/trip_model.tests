// A slow, plain reading of the rules for disputed trips in NOTES.md and README.md, for tests to
// compare the real ones with. It shares their types, and none of their code.
import ./gap_model { SentSweep }
import ./stays { Sighting }
import ./trips { Trip }

// Tries every pair of one car's sightings. The trips are by exit, and then by lot.
pub fn expected_trips(sightings: [Sighting]) -> List<Trip> {
  var found = List<Trip>()
  for entry in sightings.filter(it => it.seen is :entry) {
    gate_events = sightings.filter(it => it.lot == entry.lot and it.seen is :entry | :exit)
    for exit in gate_events.filter(it => it.seen is :exit and it.at > entry.at) {
      if gate_events.any(it => entry.at < it.at < exit.at) { continue }
      _ = found.push_unique(Trip { lot: entry.lot, entry: entry.at, exit: exit.at })
    }
  }

  found.sorted_by(it => (it.exit, it.lot[..]))
}

// The time of the first of the earliest two sweeps in a row that dispute the trip.
pub fn expected_missed_at(plate: Str, trip: Trip, sweeps: [SentSweep]) -> Moment? {
  during = sweeps.filter(it => {
    it.lot == trip.lot and not it.is_withdrawn and trip.entry < it.at < trip.exit
  })

  times = Set.of(during.map(it => it.at)).keys().sorted()
  listed = during.filter(it => it.plates.has(plate)).map(it => it.at)
  for i in 1..times.size {
    if not listed.has(times[i - 1]) and not listed.has(times[i]) { return times[i - 1] }
  }

  none
}

pub fn disputes(sighting: Sighting, trip: Trip) -> Bool {
  Sighting { at, lot, seen } = sighting
  (seen is :absent and lot == trip.lot and trip.entry < at < trip.exit)
    or (seen is :entry | :exit | :present and lot != trip.lot and trip.entry < at < trip.exit)
    or (seen is :entry and lot != trip.lot and at == trip.entry)
}
