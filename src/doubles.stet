// Finds the gate events of one car that are only a camera's second read of it. Of two reads, the
// one that's timed earlier counts, so that the order in which they arrive makes no difference.
import ./stays { Sighting }

const max_gap = 60s

// `double_of` has each double read, with the event that counts for it.
pub data Reading { counted: List<Sighting>, double_of: Map<Sighting, Sighting> }

// The sightings may be in any order, and may be repeated.
pub fn read(sightings: [Sighting]) -> Reading {
  in_order = stays.in_reading_order(sightings)
  var counted = List<Sighting>(), double_of = Map<Sighting, Sighting>()
  for done, sighting in in_order {
    // Only the last to count can have nothing after it, and then only if nothing ties with either.
    if counted.last() is some(first)
        and could_double(sighting, first)
        and counted.get(counted.size - 2)?.at != first.at
        and in_order.get(done + 1)?.at != sighting.at {
      double_of[sighting] = first
    } else {
      counted.push(sighting)
    }
  }

  Reading { counted, double_of }
}

fn could_double(later: Sighting, first: Sighting) -> Bool {
  later.seen is :entry | :exit
    and later.seen == first.seen
    and later.lot == first.lot
    and later.at - first.at <= max_gap
}
