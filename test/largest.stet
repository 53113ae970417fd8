// Runs the built server on the largest month that an airline may have, and kills it to see that the
// bill is really on the disk.
import exec
import json { Json }
import tasks
import time
import web
import ./airport { report, set_rent, spaces, start, timed }

const cars = 5_000
const trips_per_car = 10
const trip_minutes = 2_880
const revisions = 40

data CarCharge is Json { covered_minutes: Int, overflow_minutes: Int, cents: Int }
data Statement is Json { total_cents: Int, cars: List<CarCharge> }
data Bill is Json { statement: Statement }
data Occupancy is Json { covered: Int, overflow: Int }

fn main() {
  api = airport.operator()
  var server = start()
  month = time.date(Clock.now()).year_month().plus_months(-1) else panic("last month exists")
  first = month.first_day().start_of_day()
  airport.set_up(api, month)

  // In each trip, all of the cars arrive within a minute, and leave two days later.
  began = Clock.monotonic()
  _ = tasks.map_index(cars, max_tasks: 200, car => {
    for trip in 0..trips_per_car {
      entry = first + 60h * trip + 10ms * (cars - car)
      _ = api.post("/lots/north/events", :json(report(car, "entry", entry)))
      _ = api.post("/lots/north/events", :json(report(car, "exit", entry + 1m * trip_minutes)))
    }
  })

  Console.print("{2 * cars * trips_per_car} events in {Clock.monotonic() - began}")
  one_more = web.Request { method: "POST", body: :json(report(cars, "entry", first)) }
  if api.send("/lots/north/events", one_more).status() != 409 {
    panic("a stay over the limit was taken")
  }

  busiest = timed(api, "GET", "/airlines/kite/occupancy?at={first + 1h}").parse_json<Occupancy>()
  if busiest != Occupancy { covered: spaces, overflow: cars - spaces } {
    panic("the occupancy is wrong")
  }

  _ = timed(api, "GET", "/airlines/kite/statements/{month}")
  for _ in 0..2 { _ = timed(api, "POST", "/airlines/kite/bills/{month}") }
  _ = timed(api, "GET", "/airlines/kite/bills")

  // The last revision puts the rent back to nothing.
  for cents in reverse 0..revisions {
    set_rent(api, month, cents)
    revised = api.send("/airlines/kite/bills/{month}", web.Request { method: "POST" })
    if revised.status() != 201 { panic("a revision wasn't issued") }
  }

  _ = exec.stop(server, :kill, 0s)
  server = start()
  billed = timed(api, "GET", "/airlines/kite/bills/{month}").parse_json<Bill>().statement
  minutes = trips_per_car * trip_minutes
  if billed.cars.size != cars
      or billed.cars.any(it => it.covered_minutes + it.overflow_minutes != minutes) {
    panic("the minutes don't add up")
  }

  if billed.total_cents != (cars - spaces) * minutes { panic("the total is wrong") }
  if exec.stop(server, :term, 10s) is not :exited(0) { panic("the server didn't stop cleanly") }
}
