// Finds the trips of one car that both gates saw, and that another sighting disputes. Such a
// sighting can make the trip free, so the operator has to be able to find it.
import ./stays { Sighting }

// An entry to a lot and a later exit from it, with no gate event in that lot strictly between them.
pub data Trip { lot: Text, entry: Moment, exit: Moment }

pub fn Trip.is_disputed_by(self, sighting: Sighting) -> Bool {
  is_between = @entry < sighting.at < @exit
  if sighting.lot == @lot { return sighting.seen is :absent and is_between }
  match sighting.seen {
    :entry => is_between or sighting.at == @entry
    :exit | :present => is_between
    :absent => false
  }
}

// The sightings may be in any order, and may be repeated.
pub fn disputed(sightings: [Sighting]) -> List<Trip> {
  by_time = sightings.sorted_by(it => it.at)
  trips_in(sightings).filter(trip => {
    trip.part_of(by_time, it => it.at).any(it => trip.is_disputed_by(it))
  })
}

// The items from the trip's entry until just before its exit, which are all that could dispute it.
// A car may have thousands of trips, so each can't afford to read all of its reports.
pub fn Trip.part_of<T>(self, by_time: [T], time_of: fn(T) -> Moment) -> [T] {
  since_entry = by_time[by_time.partition_point(it => time_of(it) < @entry)..]
  since_entry[..since_entry.partition_point(it => time_of(it) < @exit)]
}

fn trips_in(sightings: [Sighting]) -> List<Trip> {
  // An exit goes before an entry that ties with it, so a trip's two ends are next to each other.
  var events = sightings.filter(it => it.seen is :entry | :exit)
  events.sort_by(it => (it.lot[..], it.at, it.seen is :entry))

  var trips = List<Trip>()
  for next in 1..events.size {
    (first, last) = (events[next - 1], events[next])
    if first.seen is :entry and last.seen is :exit and first.lot == last.lot {
      trips.push(Trip { lot: first.lot, entry: first.at, exit: last.at })
    }
  }

  trips
}
