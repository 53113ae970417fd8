import random
import ./stay_model { expected_stays }
import ./stories { Story, describe }

fn stays_in(story: Str) -> Text { describe(rebuild(Story.read(story).sightings)) }

test "an entry and an exit make a stay, whichever arrives first" {
  expect rebuild([]).is_empty()
  expect stays_in(each("entry a 0, exit a 30", "exit a 30, entry a 0")) == "a 0-30 exited []"
}

test "an exit that's listed twice doesn't make a second stay" {
  expect stays_in("entry a 0, exit a 30, exit a 30") == "a 0-30 exited []"
}

test "a stay with no exit is flagged, and ends when the car was last seen" {
  expect stays_in("entry a 0") == "a 0-0 still_parked [no_exit]"
  expect stays_in("entry a 0, present a 10, absent a 20") == "a 0-10 found_gone [no_exit]"
  expect stays_in("entry a 0, present a 10, entry a 20, exit a 30")
    == "a 0-10 seen_again [no_exit], a 20-30 exited []"
}

test "a stay with no entry is flagged, and begins when the car was first seen" {
  expect stays_in("exit a 30") == "a 30-30 exited [no_entry]"
  expect stays_in("present a 10, exit a 30") == "a 10-30 exited [no_entry]"
}

test "a stay is in one lot" {
  expect stays_in("entry a 0, exit b 30") == "a 0-0 seen_again [no_exit], b 30-30 exited [no_entry]"
  expect stays_in("entry a 0, absent b 10, exit a 30") == "a 0-30 exited []"
}

test "a late exit replaces what a lot check settled" {
  expect stays_in("entry a 0, absent a 20, exit a 15") == "a 0-15 exited []"
}

test "sightings at the same moment are read in the order that makes sense" {
  expect stays_in("entry a 5, exit a 5") == "a 5-5 exited []"
  expect stays_in("entry a 5, present a 5, exit a 9") == "a 5-9 exited []"
  expect stays_in("entry a 0, exit a 5, present a 5, absent a 5") == "a 0-5 exited []"
  expect stays_in("entry a 0, entry a 5, exit a 5, exit a 9") == "a 0-5 exited [], a 5-9 exited []"
}

test "an entry finds its exit in a tie, whatever the lots are called" {
  for (first, second) in [("a", "b"), ("b", "a")] {
    expect stays_in("entry {first} 5, exit {first} 5, entry {second} 5")
      == "{first} 5-5 exited [], {second} 5-5 still_parked [no_exit]"
  }

  expect stays_in("entry a 5, exit a 5, exit b 5") == "a 5-5 exited [], b 5-5 exited [no_entry]"
}

test "a car that enters as it's found gone is parked" {
  expect stays_in("present a 5, absent a 5, entry a 5, exit a 9")
    == "a 5-5 found_gone [no_entry, no_exit], a 5-9 exited []"
}

type FewMinutes = Int where 0 <= it <= 6

test "the order of arrival doesn't matter, and nor do repeats" (
  drawn: List<(FewMinutes, Bool, Seen)>,
  seed: u32,
) {
  var sightings = drawn.map(((minute, is_first_lot, seen)) => {
    Sighting { at: Moment.epoch() + 1m * minute, lot: if is_first_lot { "a" } else { "b" }, seen }
  })

  stays = rebuild(sightings)
  var rng = random.new(seed)
  rng.shuffle(edit sightings)
  expect rebuild(sightings) == stays

  var repeated = sightings.flat_map(it => List.filled(1 + rng.below(3), it))
  rng.shuffle(edit repeated)
  expect rebuild(repeated) == stays and stays == expected_stays(repeated)
}

test "stays match the model for every tie in two lots, whatever comes before it and after it" {
  kinds = Seen.all.flat_map(seen => ["a", "b"].map(lot => "{seen} {lot}"))
  for chosen in 0..1 << kinds.size {
    var tie = ""
    for bit, kind in kinds {
      if ((chosen >> bit) & 1) == 1 { tie.add("{kind} 5, ") }
    }

    for before in ["absent a", "entry a", "entry b"] {
      for after in kinds {
        sightings = Story.read("{before} 0, {tie}{after} 9").sightings
        expect rebuild(sightings) == expected_stays(sightings)
      }
    }
  }
}

test "a sighting in another lot, just as a car leaves, doesn't cut its stay short" {
  expect stays_in("entry b 0, exit b 5, exit a 5") == "b 0-5 exited [], a 5-5 exited [no_entry]"
  expect stays_in("entry a 0, exit a 5, present b 5")
    == "a 0-5 exited [], b 5-5 still_parked [no_entry, no_exit]"
}

// This doesn't use the model, which could share a mistake in the order that a tie is read.
test "whatever else ties with it, a parked car's stay reaches a sighting in its own lot" {
  lots = ["a", "b", "c"]
  possible = Seen.all.flat_map(seen => lots.flat_map(lot => Story.read("{seen} {lot} 5").sightings))
  for chosen in 0..1 << possible.size {
    var tie = List<Sighting>()
    for bit, sighting in possible {
      if ((chosen >> bit) & 1) == 1 { tie.push(sighting) }
    }

    for lot in lots {
      stay = rebuild(Story.read("entry {lot} 0").sightings + tie)[0]
      for own in tie.filter(it => it.lot == lot) {
        if own.seen is :present | :exit { expect stay.last_seen == own.at }
        if own.seen is :exit { expect stay.flags().is_empty() }
      }
    }
  }
}
