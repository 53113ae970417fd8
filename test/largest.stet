// Runs the built server on the largest month that an airline may have, and kills it to see that the
// bill is really on the disk.
import json { Json }
import tasks
import web
import ./airport {
  Terms, kill, last_month, report, send_report, set_terms, spaces, start, stop_cleanly, timed,
  timed_request,
}

const cars = 5_000
const trips_per_car = 10
const trip_minutes = 2_880
const revisions = 40

data CarCharge is Json { covered_minutes: Int, overflow_minutes: Int, cents: Int }
data Statement is Json { total_cents: Int, cars: List<CarCharge> }
data Bill is Json { statement: Statement }
data Occupancy is Json { covered: Int, overflow: Int }

fn main() {
  api = airport.operator()
  var server = start()
  month = last_month()
  first = month.first_day().start_of_day()
  airport.set_up(api, month)

  // In each trip, all of the cars arrive within a minute, and leave two days later.
  _ = timed(
    "{2 * cars * trips_per_car} events",
    () => tasks.map_index(cars, max_tasks: 200, car => {
      for trip in 0..trips_per_car {
        entry = first + 60h * trip + 10ms * (cars - car)
        report(api, car, "entry", entry)
        report(api, car, "exit", entry + 1m * trip_minutes)
      }
    }),
  )

  if send_report(api, cars, "entry", first) != 409 { panic("a stay over the limit was taken") }

  busiest =
    timed_request(api, "GET", "/airlines/kite/occupancy?at={first + 1h}").parse_json<Occupancy>()
  if busiest != Occupancy { covered: spaces, overflow: cars - spaces } {
    panic("the occupancy is wrong")
  }

  _ = timed_request(api, "GET", "/airlines/kite/statements/{month}")
  for _ in 0..2 {
    _ = timed_request(api, "POST", "/airlines/kite/bills/{month}")
  }

  _ = timed_request(api, "GET", "/airlines/kite/bills")

  // The last revision puts the rent back to nothing.
  for cents in reverse 0..revisions {
    set_terms(api, month, Terms { rent_cents_per_space: cents })
    revised = api.send("/airlines/kite/bills/{month}", web.Request { method: "POST" })
    if revised.status() != 201 { panic("a revision wasn't issued") }
  }

  kill(server)
  server = start()
  billed = timed_request(api, "GET", "/airlines/kite/bills/{month}").parse_json<Bill>().statement
  minutes = trips_per_car * trip_minutes
  if billed.cars.size != cars
      or billed.cars.any(it => it.covered_minutes + it.overflow_minutes != minutes) {
    panic("the minutes don't add up")
  }

  if billed.total_cents != (cars - spaces) * minutes { panic("the total is wrong") }
  stop_cleanly(server)
}
