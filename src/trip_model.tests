// A slow, plain reading of NOTES.md's rules for disputed trips, for tests to compare the real ones
// with. It shares their types, and none of their code.
import ./stays { Sighting }
import ./trips { Trip }

// Tries every pair of one car's sightings. The trips are by lot, and then by time.
pub fn expected_disputed(sightings: [Sighting]) -> List<Trip> {
  var found = List<Trip>()
  for entry in sightings.filter(it => it.seen is :entry) {
    gate_events = sightings.filter(it => it.lot == entry.lot and it.seen is :entry | :exit)
    for exit in gate_events.filter(it => it.seen is :exit and it.at > entry.at) {
      if gate_events.any(it => entry.at < it.at < exit.at) { continue }
      trip = Trip { lot: entry.lot, entry: entry.at, exit: exit.at }
      if sightings.any(it => disputes(it, trip)) { _ = found.push_unique(trip) }
    }
  }

  found.sorted_by(it => (it.lot[..], it.entry))
}

pub fn disputes(sighting: Sighting, trip: Trip) -> Bool {
  Sighting { at, lot, seen } = sighting
  (seen is :absent and lot == trip.lot and trip.entry < at < trip.exit)
    or (seen is :entry | :exit | :present and lot != trip.lot and trip.entry < at < trip.exit)
    or (seen is :entry and lot != trip.lot and at == trip.entry)
}
