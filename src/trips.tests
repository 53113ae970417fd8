import random
import ./stays { Seen }
import ./trip_model { disputes, expected_trips }

fn sighting_at(minute: Int, lot: Str, seen: Seen) -> Sighting {
  Sighting { at: Moment.epoch() + 1m * minute, lot, seen }
}

fn expected_found(sightings: [Sighting]) -> List<FoundTrip> {
  expected_trips(sightings).map(trip => {
    FoundTrip { trip, is_contradicted: sightings.any(it => disputes(it, trip)) }
  })
}

fn disputed(sightings: [Sighting]) -> List<Trip> {
  find(sightings).filter(it => it.is_contradicted).map(it => it.trip)
}

fn possible_sightings() -> List<Sighting> {
  var possible = List<Sighting>()
  for minute in 0..=4 {
    for lot in ["a", "b", "c"] {
      for seen in Seen.all { possible.push(sighting_at(minute, lot, seen)) }
    }
  }

  possible
}

test "disputed trips match the model, whatever two sightings fall in, on or around a trip" {
  possible = possible_sightings()
  for one in possible {
    for other in possible {
      sightings = [one, sighting_at(3, "b", :exit), sighting_at(1, "b", :entry), other]
      expect find(sightings) == expected_found(sightings)
    }
  }
}

test "disputed trips match the model in any order, and with repeats" (seed: u32) {
  var rng = random.new(seed), sightings = List<Sighting>()
  for _ in 0..40 {
    lot = ["a", "b", "c"][rng.below(3)]
    sightings.push(sighting_at(rng.below(8), lot, Seen.all[rng.below(4)]))
    rng.shuffle(edit sightings)
    expect find(sightings) == expected_found(sightings)
  }
}

// This doesn't use the model, which would share a gap in the rule.
test "a trip that isn't listed is a whole stay, unless an exit from its lot ties with its entry" {
  (entry, exit) = (sighting_at(1, "b", :entry), sighting_at(3, "b", :exit))
  trip = Trip { lot: "b", entry: entry.at, exit: exit.at }
  whole = stays.Stay {
    lot: "b",
    began: entry.at,
    last_seen: exit.at,
    has_entry: true,
    ending: :exited,
  }

  // With a gate event of its own lot between them, the two wouldn't be a trip.
  strays = possible_sightings()
    .filter(it => it != sighting_at(2, "b", :entry) and it != sighting_at(2, "b", :exit))
  for one in strays {
    for other in strays {
      sightings = [entry, exit, one, other]
      expect disputed(sightings).has(trip)
        or stays.rebuild(sightings).has(whole)
        or sightings.has(sighting_at(1, "b", :exit))
    }
  }
}

test "an exit that ties with a trip's entry makes it free, and doesn't dispute it" {
  sightings = [sighting_at(1, "a", :entry), sighting_at(1, "a", :exit), sighting_at(3, "a", :exit)]
  expect disputed(sightings).is_empty()
  expect stays.rebuild(sightings).all(it => it.began == it.last_seen)
}
