// Finds the trips of one car that both gates saw, and what disputes them. A stray sighting can make
// a trip free, and one that sweeps dispute may be two trips, so the operator has to be able to find
// it.
import server/store
import ./stays { Sighting }
import ./trails { Search, Trails }

// An entry to a lot and a later exit from it, with no gate event in that lot strictly between them.
pub data Trip { lot: Text, entry: Moment, exit: Moment }

pub fn Trip.is_disputed_by(self, sighting: Sighting) -> Bool {
  is_between = @entry < sighting.at < @exit
  if sighting.lot == @lot { return sighting.seen is :absent and is_between }
  match sighting.seen {
    :entry => is_between or sighting.at == @entry
    :exit | :present => is_between
    :absent => false
  }
}

// The search in which two sweeps in a row would dispute the trip, by losing its car.
pub fn Trip.search(self, plate: Str) -> Search {
  Search { plate, lot: @lot, way: :forward, start: @entry, end: @exit }
}

// A trip as the sightings show it, before anyone has looked at the sweeps.
pub data FoundTrip { trip: Trip, is_contradicted: Bool }

// A trip and what disputes it, if anything. `lost_at` is the first of the earliest two sweeps in a
// row that left its car out, and is none if no two did. Replies and saved rows call it `missed_at`.
pub data JudgedTrip { trip: Trip, is_contradicted: Bool, lost_at: Moment? = none }

pub JudgedTrip is store.Row { lost_at as "missed_at" }

pub fn JudgedTrip.is_disputed(self) -> Bool { @is_contradicted or @lost_at is not none }

// A time that stands in for the `reached` of the trip's trail, which isn't stored. If the car was
// lost, any time from the last sweep that listed it until just before the first that didn't will
// do, since no sweep lies between. It can't be the miss itself, as a search leaves out its start.
pub fn JudgedTrip.followed_until(self) -> Moment { just_before(@lost_at else return @trip.exit) }

// Times are kept to the microsecond, so nothing falls between the two.
fn just_before(at: Moment) -> Moment { at - 1us }

// A car's trips, before the sweeps have judged them. `known` has the `lost_at` of each trip that
// needn't be followed through the sweeps again.
pub data Draft { plate: Text, trips: List<FoundTrip>, known: Map<Trip, Moment?> }

pub fn Draft.searches(self) -> List<Search> {
  @trips.filter(it => not @known.has(it.trip)).map(it => it.trip.search(@plate))
}

// `found` has a trail for each of its searches.
pub fn Draft.judged(self, found: Trails) -> List<JudgedTrip> {
  claim are_judged_from(result, @trips)

  @trips.map(it => JudgedTrip {
    trip: it.trip,
    is_contradicted: it.is_contradicted,
    lost_at: @known.get(it.trip) else found[it.trip.search(@plate)].lost_at(),
  })
}

// Returns all of the trips, with the latest last. The sightings may be in any order, and may be
// repeated.
pub fn find(sightings: [Sighting]) -> List<FoundTrip> {
  claim every trip: Trip {
    result.any(it => it.trip == trip) == is_trip(trip, sightings)
  }

  claim every found in result {
    found.is_contradicted == any it in sightings { found.trip.is_disputed_by(it) }
  }

  claim result.strictly_sorted(
    (a, b) => (a.trip.exit, a.trip.lot[..]) < (b.trip.exit, b.trip.lot[..])
  )

  by_time = sightings.sorted_by(it => it.at)
  trips_in(sightings).sorted_by(it => (it.exit, it.lot[..])).map(trip => FoundTrip {
    trip,
    is_contradicted: trip.part_of(by_time).any(it => trip.is_disputed_by(it)),
  })
}

// The sightings from the trip's entry until just before its exit, which are all that could dispute
// it. A car may have thousands of trips, so each can't afford to read all of its reports.
pub fn Trip.part_of(self, by_time: [Sighting]) -> [Sighting] {
  since_entry = by_time[by_time.partition_point(it => it.at < @entry)..]
  since_entry[..since_entry.partition_point(it => it.at < @exit)]
}

fn trips_in(sightings: [Sighting]) -> List<Trip> {
  claim every trip: Trip { result.has(trip) == is_trip(trip, sightings) }
  claim result.strictly_sorted((a, b) => is_earlier_by_lot_and_exit(a, b))

  events = gate_events(sightings)
  var trips = List<Trip>()
  for done, last in events {
    invariant every trip: Trip {
      trips.has(trip) == (is_trip(trip, events) and events[..done].has(trip.exit_event()))
    }

    first = events.get(done - 1) else continue
    if first.seen is :entry and last.seen is :exit and first.lot == last.lot {
      trips.push(Trip { lot: first.lot, entry: first.at, exit: last.at })
    }
  }

  trips
}

// An exit goes before an entry that ties with it, so a trip's two ends are next to each other.
fn gate_events(sightings: [Sighting]) -> List<Sighting> {
  claim are_gate_events_in_order(result)
  claim every it in result { sightings.has(it) }
  claim every it in sightings {
    if it.seen is :entry | :exit { result.has(it) }
  }

  var events = sightings.filter(it => it.seen is :entry | :exit)
  events.sort_by(it => (it.lot[..], it.at, it.seen is :entry))
  events
}

pub spec fn are_judged_from(judged: [JudgedTrip], found: [FoundTrip]) -> Bool {
  judged.size == found.size and every i, it in judged {
    it.trip == found[i].trip and it.is_contradicted == found[i].is_contradicted
  }
}

spec fn is_trip(trip: Trip, sightings: [Sighting]) -> Bool {
  trip.entry < trip.exit
    and sightings.has(trip.entry_event())
    and sightings.has(trip.exit_event())
    and not any it in sightings {
      it.lot == trip.lot and it.seen is :entry | :exit and trip.entry < it.at < trip.exit
    }
}

spec fn Trip.entry_event(self) -> Sighting { Sighting { at: @entry, lot: @lot, seen: :entry } }
spec fn Trip.exit_event(self) -> Sighting { Sighting { at: @exit, lot: @lot, seen: :exit } }

spec fn is_earlier_by_lot_and_exit(a: Trip, b: Trip) -> Bool {
  (a.lot[..], a.exit) < (b.lot[..], b.exit)
}

spec fn are_gate_events_in_order(events: [Sighting]) -> Bool {
  (every it in events { it.seen is :entry | :exit }) and every later, b in events {
    every earlier in 0..later {
      a = events[earlier]
      (a.lot[..], a.at, a.seen is :entry) <= (b.lot[..], b.at, b.seen is :entry)
    }
  }
}
