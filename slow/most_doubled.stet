// Runs the built server on the largest month that an airline may have, with every event read twice.
// That can take a minute, so it isn't in test/. After `stet build`, run it from the project's top:
//
//     export DATA=$(mktemp -d) PORT=8091 URL=http://127.0.0.1:8091 PROGRAM=$PWD/tmp/main
//     stet run slow/most_doubled.stet
import json { Json }
import tasks
import /test/airport {
  Stay, last_month, page_of, report, spaces, start, stop_cleanly, timed_request,
}

const cars = 5_000
const trips_per_car = 10
const trip_minutes = 2_880

data Charge is Json { stay: Stay }
data CarCharge is Json { stays: List<Charge> }
data Statement is Json { total_cents: Int, cars: List<CarCharge> }

fn main() {
  api = airport.operator()
  server = start()
  month = last_month()
  airport.set_up(api, month)

  // For half of the cars, the second read of each entry and exit arrives before the first.
  _ = tasks.map_index(cars, max_tasks: 200, car => {
    for trip in 0..trips_per_car {
      entry = month.first_day().start_of_day() + 60h * trip
      for (seen, at) in [("entry", entry), ("exit", entry + 1m * trip_minutes)] {
        for later in if car % 2 == 0 { [0s, 60s] } else { [60s, 0s] } {
          report(api, car, seen, at + later)
        }
      }
    }
  })

  shown = timed_request(api, "GET", "/airlines/kite/statements/{month}").parse_json<Statement>()
  stays = shown.cars.flat_map(it => it.stays)
  if stays.size != cars * trips_per_car or stays.any(it => not it.stay.flags.is_empty()) {
    panic("a double read made a stay or a flag")
  }

  if shown.total_cents != (cars - spaces) * trips_per_car * trip_minutes {
    panic("the total is wrong")
  }

  reports = page_of(api, 1).reports
  if reports.size != 4 * trips_per_car
      or reports.chunks(2).any(pair => pair[1].double_of != pair[0].id) {
    panic("a double read isn't listed with the event that counts")
  }

  stop_cleanly(server)
}
