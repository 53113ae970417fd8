// Runs the built server on the largest month that an airline may have, and kills it to see that the
// bill is really on the disk.
import exec
import json { Json }
import settings
import tasks
import time
import web

const token = "the-operators-long-token"
const cars = 5_000
const trips_per_car = 10
const spaces = 3_000
const trip_minutes = 2_880
const revisions = 40

data CarCharge is Json { covered_minutes: Int, overflow_minutes: Int, cents: Int }
data Statement is Json { total_cents: Int, cars: List<CarCharge> }
data Bill is Json { statement: Statement }
data Occupancy is Json { covered: Int, overflow: Int }

// Starts the server, and waits until it says that it's ready.
fn start() -> exec.Child {
  program = settings.program("PROGRAM") else panic("PROGRAM isn't set")
  options = exec.Start {
    output: :pipe,
    error: :discard,
    settings: [exec.EnvVar { name: "OPERATOR_TOKEN", value: token }],
    overrides: exec.any_environment(),
  }

  :started(server) = exec.start(program, options) else panic("the server didn't start")
  if Exec.stream(server, :output)?.next() is none { panic("the server didn't start") }
  server
}

fn timed(api: web.Client, method: Str, path: Url) -> web.Response {
  began = Clock.monotonic()
  response = api.request(path, web.Request { method, max_body: 64 << 20 })
  Console.print("{method} {Str(path)}: {response.body.size} bytes in {Clock.monotonic() - began}")
  response
}

fn event(car: Int, direction: Str, at: Moment) -> Text {
  json.object()
    .put("airline", "kite")
    .put("plate", "CAR{car}")
    .put("direction", direction)
    .put("at", "{at}")
    .finish()
}

fn set_rent(api: web.Client, month: time.YearMonth, cents: Int) {
  terms = json.object()
    .put("spaces", spaces)
    .put("rent_cents_per_space", cents)
    .put("near_cents_per_day", 1_440)
    .put("remote_cents_per_day", 0)
    .finish()
  _ = api.request("/airlines/kite/contract/{month}", web.Request {
    method: "PUT",
    body: :json(terms),
  })
}

fn main() {
  url = settings.url("URL") else panic("URL isn't set")
  api = web.Client { site: web.site(url), auth: web.bearer_from_secret(token, url) }
  var server = start()
  month = time.date(Clock.now()).year_month().plus_months(-1) else panic("last month exists")
  first = month.first_day().start_of_day()
  _ = api.post("/lots", :json(`{"lot":"north","zone":"near"}`))
  _ = api.post("/airlines", :json(`{"airline":"kite","title":"Kite Air"}`))
  set_rent(api, month, 0)

  // In each trip, all of the cars arrive within a minute, and leave two days later.
  began = Clock.monotonic()
  _ = tasks.map_index(cars, max_tasks: 200, car => {
    for trip in 0..trips_per_car {
      entry = first + 60h * trip + 10ms * (cars - car)
      _ = api.post("/lots/north/events", :json(event(car, "entry", entry)))
      _ = api.post("/lots/north/events", :json(event(car, "exit", entry + 1m * trip_minutes)))
    }
  })

  Console.print("{2 * cars * trips_per_car} events in {Clock.monotonic() - began}")
  one_more = web.Request { method: "POST", body: :json(event(cars, "entry", first)) }
  if api.send("/lots/north/events", one_more).status() != 409 {
    panic("a stay over the limit was taken")
  }

  busiest = timed(api, "GET", "/airlines/kite/occupancy?at={first + 1h}").parse_json<Occupancy>()
  if busiest != Occupancy { covered: spaces, overflow: cars - spaces } {
    panic("the occupancy is wrong")
  }

  _ = timed(api, "GET", "/airlines/kite/statements/{month}")
  for _ in 0..2 { _ = timed(api, "POST", "/airlines/kite/bills/{month}") }
  _ = timed(api, "GET", "/airlines/kite/bills")

  // The last revision puts the rent back to nothing.
  for cents in reverse 0..revisions {
    set_rent(api, month, cents)
    revised = api.send("/airlines/kite/bills/{month}", web.Request { method: "POST" })
    if revised.status() != 201 { panic("a revision wasn't issued") }
  }

  _ = exec.stop(server, :kill, 0s)
  server = start()
  billed = timed(api, "GET", "/airlines/kite/bills/{month}").parse_json<Bill>().statement
  minutes = trips_per_car * trip_minutes
  if billed.cars.size != cars
      or billed.cars.any(it => it.covered_minutes + it.overflow_minutes != minutes) {
    panic("the minutes don't add up")
  }

  if billed.total_cents != (cars - spaces) * minutes { panic("the total is wrong") }
  if exec.stop(server, :term, 10s) is not :exited(0) { panic("the server didn't stop cleanly") }
}
