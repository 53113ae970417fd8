// Runs the built server on a lot whose cars have stayed through months of sweeps, and changes those
// sweeps in each way, early, midway and last night. Whatever the gates saw of the cars, no change
// may keep them waiting for long. The parts are small, so following the cars one at a time would
// take as long here as in a far larger lot.
import json { Json }
import tasks
import web
import ./airport {
  days_ago, in_under, kill, last_month, page_of, parts_for, report, start, stop_cleanly, sweep,
  withdraw,
}

const cars = 9_000
const part_size = 100
const nights = 120

// A change takes about a tenth of a second, so this leaves room for a busy machine.
const time_for_a_change = 3s
const time_to_start = 5s

data Trip is Json { plate: Text }
data Disputed is Json { trips: List<Trip> }

// The first sweep is on night 1.
data Lot { api: web.Client, night_zero: Moment }

fn Lot.night(self, number: Int) -> Moment { @night_zero + 24h * number }

fn Lot.sweep(self, at: Moment, plates: [Text]) -> Text {
  in_under(time_for_a_change, "a sweep", () => sweep(@api, at, plates))
}

// Sends two empty sweeps in a row.
fn Lot.add_gap(self, at: Moment) -> [Text; 2] { [@sweep(at, []), @sweep(at + 1m, [])] }

fn Lot.withdraw(self, id: Str) {
  in_under(time_for_a_change, "a withdrawal", () => withdraw(@api, id))
}

// Of each three cars, the gates missed the first's exit and the second's entry. `gap` is the night
// that two empty sweeps follow, if any do.
fn Lot.check_cars(self, gap: Int?) {
  (entry, exit) = (@night(0), @night(nights + 1))
  expected = [(entry, @night(gap else nights)), (@night((gap else 0) + 1), exit), (entry, exit)]

  for car in [0, 1, 2, cars - 3, cars - 2, cars - 1] {
    if page_of(@api, car).stays.map(it => (it.began, it.last_seen)) != [expected[car % 3]] {
      panic("a stay is wrong")
    }
  }

  // The third's trip is whole, so a gap disputes it.
  disputed = @api.get("/airlines/kite/disputed-trips/{last_month()}").parse_json<Disputed>().trips
  if disputed.size != (if gap is none { 0 } else { cars / 3 }) {
    panic("the disputed trips are wrong")
  }
}

fn main() {
  api = airport.operator()
  var server = start()
  airport.set_up(api, last_month())
  lot = Lot { api: airport.operator(), night_zero: days_ago(nights + 2) }
  parts = parts_for(cars, part_size)
  _ = tasks.map_index(nights, max_tasks: 50, night => {
    for part in parts { _ = sweep(api, lot.night(night + 1), part) }
  })

  // These keep the gate events quick, and then each car has to be followed through every night.
  mistakes = [0, nights].map(night => lot.add_gap(lot.night(night) + 1h))
  _ = tasks.map_index(cars, max_tasks: 200, car => {
    for (seen, night, is_missed) in [
      ("entry", 0, car % 3 == 1),
      ("exit", nights + 1, car % 3 == 0),
    ] {
      if is_missed { continue }
      report(api, car, seen, lot.night(night))
    }
  })

  for ids in mistakes {
    for id in ids { lot.withdraw(id) }
  }

  for night in [0, nights / 2, nights] {
    lot.check_cars(none)
    at = lot.night(night) + 2h
    [first, second] = lot.add_gap(at)
    lot.check_cars(night)
    late = lot.sweep(at, parts[0])
    for id in [late, first, second] { lot.withdraw(id) }
  }

  kill(server)
  server = in_under(time_to_start, "starting again", () => start())
  lot.check_cars(none)
  stop_cleanly(server)
}
