// Compares the server's statements with a plain model, which plays out the spec a minute at a time.
import json { Json }
import random
import server/scenarios
import ./scene { operator, rented, report, set_terms, with_airport }

// The trips all happen around the midnight between January and February.
const minutes_per_side = 10

type Tick = Int where 0 <= it < 2 * minutes_per_side
type FewSpaces = Int where 0 <= it <= 3
data Trip { one_end: Tick, other_end: Tick, is_near: Bool }
data Tally { covered: Int = 0, overflow: Int = 0, cents: Int = 0 }

fn Trip.arrives(self) -> Int { min(@one_end, @other_end) }
fn Trip.leaves(self) -> Int { max(@one_end, @other_end) }

// Returns January's tallies and February's, with one for each trip.
fn play_out(trips: [Trip], spaces_by_month: [Int; 2]) -> [List<Tally>; 2] {
  var tallies = [List.filled(trips.size, Tally {}), List.filled(trips.size, Tally {})]
  var covered = List<Int>(), waiting = Deque<Int>()
  for tick in 0..2 * minutes_per_side {
    month = tick / minutes_per_side
    for car, trip in trips {
      if trip.arrives() == tick { waiting.push_back(car) }
    }

    covered.retain(car => trips[car].leaves() > tick)
    waiting.retain(car => trips[car].leaves() > tick)

    spaces = spaces_by_month[month]
    while covered.size > spaces and covered.pop() is some(car) { waiting.push_front(car) }
    while covered.size < spaces and waiting.pop_front() is some(car) { covered.push(car) }

    for car in covered { tallies[month][car].covered += 1 }
    for car in waiting {
      tallies[month][car].overflow += 1
      tallies[month][car].cents += if trips[car].is_near { 2 } else { 1 }
    }
  }

  tallies
}

fn time_of(tick: Int) -> Text {
  past_midnight = tick - minutes_per_side
  if past_midnight < 0 {
    "01-31T23:{60 + past_midnight}"
  } else {
    "02-01T00:{past_midnight.zero_pad(2)}"
  }
}

data ShownCar is Json { plate: Text, covered_minutes: Int, overflow_minutes: Int, cents: Int }

fn ShownCar.tally(self) -> Tally {
  Tally { covered: @covered_minutes, overflow: @overflow_minutes, cents: @cents }
}

data ShownMonth is Json { cars: List<ShownCar>, total_cents: Int }

test "statements match the model, whatever order the events arrive in" (
  trips: List<Trip>,
  january_spaces: FewSpaces,
  february_spaces: FewSpaces,
  seed: u32,
) with scenarios {
  set_time_limit(120s)
  spaces: [Int; 2] = [january_spaces, february_spaces]
  var events = List<(Text, Text, Text, Text)>(), rng = random.new(seed)
  for car, trip in trips {
    lot = if trip.is_near { "north" } else { "field" }
    events.push(("entry", car.zero_pad(6), time_of(trip.arrives()), lot))
    events.push(("exit", car.zero_pad(6), time_of(trip.leaves()), lot))
  }

  rng.shuffle(edit events)
  with_airport(() => {
    for (seen, plate, at, lot) in events { expect report(seen, plate, at, lot).status() == 201 }
    for month, tallies in play_out(trips, spaces) {
      set_terms("2027-0{month + 1}", rented(spaces[month]))
      shown =
        json.decode<ShownMonth>(operator().get("/airlines/kite/statements/2027-0{month + 1}").body)
      expect shown.total_cents == 9_000 * spaces[month] + tallies.sum(it => it.cents)
      for car, tally in tallies {
        found = shown.cars.first_where(it => it.plate == car.zero_pad(6))
        expect tally == (found?.tally() else Tally {})
      }
    }
  })
}

test "a part of a cent is dropped" {
  expect price(Split { start: 0, covered_from: 1_439, end: 2_000 }, 1) == 0
  expect price(Split { start: 0, covered_from: 100, end: 100 }, 1_500) == 104
}
