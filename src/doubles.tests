import random
import ./double_model { expected_counted, expected_doubles }
import ./stays { Seen }
import ./stories { Story }

fn sighting_at(second: Int, lot: Str, seen: Seen) -> Sighting {
  Sighting { at: Moment.epoch() + 1s * second, lot, seen }
}

// The story's times are in seconds. Gives that of each double read, and of the event that counts
// for it.
fn doubles_in(story: Str) -> Text {
  read(Story.read(story, 1s).sightings).double_of
    .map((double, first) => "{double.at.seconds()} of {first.at.seconds()}")
    .join(", ")
}

test "the later of two reads is the double, whichever arrives first" {
  expect doubles_in(each("entry a 0, entry a 5", "entry a 5, entry a 0")) == "5 of 0"
  expect doubles_in(each("exit a 0, exit a 5", "exit a 5, exit a 0")) == "5 of 0"
}

test "exactly 60 seconds is within" {
  first = sighting_at(0, "a", :entry)
  expect read([first, Sighting { ..first, at: first.at + 60s }]).counted == [first]
  expect read([first, Sighting { ..first, at: first.at + 60s + 1us }]).counted.size == 2
}

test "the seconds are measured from the event that counts" {
  expect doubles_in("entry a 0, entry a 20, entry a 60, entry a 80, entry a 99")
    == "20 of 0, 60 of 0, 99 of 80"
}

test "lot checks, other lots and other directions aren't double reads" {
  for story in [
    "present a 0, present a 5",
    "absent a 0, absent a 5",
    "entry a 0, entry b 5",
    "entry a 0, exit a 5",
    "entry a 0, entry a 0",
  ] {
    expect doubles_in(story) == ""
  }
}

test "any other report from the one read to the other makes both count" {
  other = each("exit a", "present a", "absent a", "entry b", "absent b")
  for second in [0, 10, 30] {
    expect doubles_in("entry a 0, entry a 30, {other} {second}") == ""
  }

  for second in [-1, 31] {
    expect doubles_in("entry a 0, entry a 30, {other} {second}") == "30 of 0"
  }
}

fn check_against_model(sightings: [Sighting]) {
  reading = read(sightings)
  expect reading.double_of == expected_doubles(sightings)
  expect Set.of(reading.counted) == Set.of(expected_counted(sightings))
}

test "double reads match the model, whatever two sightings fall in, on or around a pair" {
  var possible = List<Sighting>()
  for second in [-61, -60, -30, 0, 15, 30, 60, 61, 90] {
    for lot in ["a", "b"] {
      for seen in Seen.all { possible.push(sighting_at(second, lot, seen)) }
    }
  }

  for seen in Seen.all {
    for one in possible {
      for other in possible {
        check_against_model([one, sighting_at(30, "a", seen), sighting_at(0, "a", seen), other])
      }
    }
  }
}

// Most are of one gate, so that there are long runs of its reads.
fn draw_sighting(edit rng: random.Rng) -> Sighting {
  second = 10 * rng.below(40)
  if rng.below(4) > 0 { return sighting_at(second, "a", :entry) }
  sighting_at(second, ["a", "b"][rng.below(2)], Seen.all[rng.below(4)])
}

test "double reads match the model in any order, and with repeats" (seed: u32) {
  var rng = random.new(seed), sightings = List<Sighting>()
  for _ in 0..30 {
    sightings.push(draw_sighting(edit rng))
    rng.shuffle(edit sightings)
    check_against_model(sightings)
  }
}

// This doesn't use the model, which would share a gap in the rule.
test "the same sightings count, whether or not any one double read is there" (seed: u32) {
  var rng = random.new(seed)
  sightings = List.filled_by(20, _ => draw_sighting(edit rng))
  reading = read(sightings)
  for double, _ in reading.double_of {
    expect read(sightings.filter(it => it != double)).counted == reading.counted
  }
}
