import random
import ./gap_model { SentSweep, expected_filled }
import ./stays { Seen }
import ./stories { Story, describe, stored }

fn minute(n: Int) -> Moment { Moment.epoch() + 1m * n }

fn filled_stays(story: Story) -> List<Stay> {
  rebuild([SeenCar { plate: "A", sightings: story.sightings }], stored(story.sweeps))[0].stays
}

fn stays_in(story: Str) -> Text { describe(filled_stays(Story.read(story))) }

test "one sweep may overlook a plate, but two in a row find the car gone" {
  expect stays_in("entry a 0, missed a 1, listed a 2, missed a 3")
    == "a 0-2 still_parked [no_exit, swept]"
  expect stays_in("entry a 0, missed a 1, missed a 2, listed a 3") == "a 0-0 found_gone [no_exit]"
  expect stays_in("entry a 0, missed a 1, missed a 2, entry a 3, exit a 4")
    == "a 0-0 found_gone [no_exit], a 3-4 exited []"
  expect stays_in("listed a 1, missed a 2, missed a 3, listed a 4, missed a 5, exit a 6")
    == "a 4-6 exited [no_entry, swept]"
}

test "the parts of a sweep count as one" {
  expect stays_in("entry a 0, missed a 1, missed a 1") == "a 0-0 still_parked [no_exit]"
  expect stays_in("entry a 0, missed a 1, missed a 2, listed a 2, missed a 2, missed a 3")
    == "a 0-2 still_parked [no_exit, swept]"
}

test "sweeps don't touch what the gates saw, or a stay in another lot" {
  expect stays_in("listed a 0, entry a 1, missed a 2, missed a 3, exit a 4, listed a 5")
    == "a 1-4 exited []"
  expect stays_in("entry a 0, listed b 1, missed b 2, missed b 3") == "a 0-0 still_parked [no_exit]"
}

test "a sweep that ties with a report isn't used" {
  expect stays_in("entry a 0, missed a 0, missed a 1") == "a 0-0 still_parked [no_exit]"
  expect stays_in("entry a 0, listed a 5, absent a 5, exit a 9")
    == "a 0-0 found_gone [no_exit], a 9-9 exited [no_entry]"
  expect stays_in("entry a 0, listed a 5, entry b 5, exit b 9")
    == "a 0-0 seen_again [no_exit], b 5-9 exited []"
}

test "an absent that ties with a sighting only holds back the end that it's read after" {
  expect stays_in("absent a 5, entry a 5, listed a 6") == "a 5-6 still_parked [no_exit, swept]"
  expect stays_in("entry a 0, present a 5, absent a 5, listed a 6") == "a 0-5 found_gone [no_exit]"
  expect stays_in("listed a 4, present a 5, absent a 5, listed a 6")
    == "a 4-5 found_gone [no_entry, no_exit, swept]"
}

test "a sweep that two stays could use goes to the earlier" {
  expect stays_in("entry a 0, listed a 3, listed b 2, listed b 3, listed b 4, exit b 9")
    == "a 0-3 seen_again [no_exit, swept], b 4-9 exited [no_entry, swept]"
}

test "filled stays match the model, with many ties, parts and withdrawals" (seed: u32) {
  var rng = random.new(seed)
  lots = ["a", "b"]
  for _ in 0..20 {
    sightings = List.filled_by(rng.below(7), _ => {
      Sighting {
        at: minute(rng.below(6) * 3),
        lot: lots[rng.below(2)],
        seen: Seen.all[rng.below(4)],
      }
    })

    sent = List.filled_by(rng.below(40), _ => SentSweep {
      lot: lots[rng.below(2)],
      at: minute(rng.below(22) - 3),
      plates: if rng.below(2) == 0 { ["A"] } else { [] },
      is_withdrawn: rng.below(6) == 0,
    })

    expect filled_stays(Story { sightings, sweeps: sent }) == expected_filled("A", sightings, sent)
  }
}
