// Runs the built server on a lot with a year of nightly sweeps, whose 2,000 cars never leave.
import exec
import json { Json }
import tasks
import time
import web
import ./airport { report, start, timed }

const cars = 2_000
const nights = 365

// These take about a millisecond each, so this leaves room for a slow disk and a busy machine.
const gate_events = 100
const time_for_gate_events = 10s

data Saved is Json { id: Text }
data Sweep is Json { plates: Int, unmatched: List<Text> }
data Sweeps is Json { sweeps: List<Sweep> }
data Stay is Json { began: Moment, last_seen: Moment }
data Car is Json { stays: List<Stay> }

fn sweep(api: web.Client, at: Moment) -> Text {
  plates = List.filled_by(cars, car => "CAR{car}")
  body = json.object().put("at", "{at}").put("plates", plates).finish()
  api.post("/lots/north/sweeps", :json(body)).parse_json<Saved>().id
}

fn check_stay(api: web.Client, car: Int, began: Moment, last_seen: Moment) {
  shown = api.get("/airlines/kite/cars/CAR{car}").parse_json<Car>()
  if shown.stays.first() != Stay { began, last_seen } { panic("a stay is wrong") }
}

fn main() {
  api = airport.operator()
  var server = start()
  month = time.date(Clock.now()).year_month().plus_months(-1) else panic("last month exists")
  airport.set_up(api, month)
  last_night = Clock.now().round_down(1s) - 1h
  first_night = last_night - 24h * (nights - 1)
  entry = first_night - 1h

  // The gate misses CAR0's entry.
  _ = tasks.map_index(cars - 1, max_tasks: 200, car => {
    _ = api.post("/lots/north/events", :json(report(car + 1, "entry", entry)))
  })

  var began = Clock.monotonic()
  ids = List.filled_by(nights, night => sweep(api, first_night + 24h * night))
  Console.print("{nights} sweeps in {Clock.monotonic() - began}")
  check_stay(api, 1, entry, last_night)

  listed = timed(api, "GET", "/lots/north/sweeps?month={month}").parse_json<Sweeps>().sweeps
  if listed != List.filled(month.last_day().day, Sweep { plates: cars, unmatched: ["CAR0"] }) {
    panic("the list of sweeps is wrong")
  }

  for id in [ids[1], ids[nights - 1]] { _ = timed(api, "DELETE", "/lots/north/sweeps/{id}") }
  _ = exec.stop(server, :kill, 0s)
  server = start()

  // Each of these has to follow its car through the whole year.
  began = Clock.monotonic()
  for car in 0..gate_events {
    seen = if car == 0 { "exit" } else { "entry" }
    _ = api.post("/lots/north/events", :json(report(car, seen, last_night)))
  }

  took = Clock.monotonic() - began
  Console.print("{gate_events} events in {took}")
  if took > time_for_gate_events { panic("gate events are slow") }
  check_stay(api, 0, first_night, last_night)
  check_stay(api, 1, entry, last_night - 24h)
  if exec.stop(server, :term, 10s) is not :exited(0) { panic("the server didn't stop cleanly") }
}
