import random
import ./stays { Seen }
import ./trip_model { expected_disputed }

fn sighting_at(minute: Int, lot: Str, seen: Seen) -> Sighting {
  Sighting { at: Moment.epoch() + 1m * minute, lot, seen }
}

test "disputed trips match the model, whatever two sightings fall in, on or around a trip" {
  var possible = List<Sighting>()
  for minute in 0..=4 {
    for lot in ["a", "b", "c"] {
      for seen in Seen.all { possible.push(sighting_at(minute, lot, seen)) }
    }
  }

  for one in possible {
    for other in possible {
      sightings = [one, sighting_at(3, "b", :exit), sighting_at(1, "b", :entry), other]
      expect disputed(sightings) == expected_disputed(sightings)
    }
  }
}

test "disputed trips match the model in any order, and with repeats" (seed: u32) {
  var rng = random.new(seed), sightings = List<Sighting>()
  for _ in 0..40 {
    lot = ["a", "b", "c"][rng.below(3)]
    sightings.push(sighting_at(rng.below(8), lot, Seen.all[rng.below(4)]))
    rng.shuffle(edit sightings)
    expect disputed(sightings) == expected_disputed(sightings)
  }
}
