// A slow, plain reading of README.md's rules for double reads, for tests to compare the real ones
// with. It shares their types, and none of their code.
import ./stays { Sighting }

// Returns each of one car's double reads, with the event that counts for it.
pub fn expected_doubles(sightings: [Sighting]) -> Map<Sighting, Sighting> {
  var found = Map<Sighting, Sighting>()
  for event in sightings.filter(it => it.seen is :entry | :exit).sorted_by(it => it.at) {
    counting = sightings.filter(it => not found.has(it))
    for first in counting.filter(it => it.lot == event.lot and it.seen == event.seen) {
      if not (first.at < event.at <= first.at + 1m) { continue }
      others = counting.filter(it => it != first and it != event)
      if not others.any(it => first.at <= it.at <= event.at) { found[event] = first }
    }
  }

  found
}

pub fn expected_counted(sightings: [Sighting]) -> List<Sighting> {
  doubles = expected_doubles(sightings)
  sightings.filter(it => not doubles.has(it))
}
