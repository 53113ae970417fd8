// Runs the built server on a very large lot, and withdraws and sends sweeps that are months old.
// That takes minutes, so it isn't in test/. After `stet build`, run it from the project's top:
//
//     export DATA=$(mktemp -d) PORT=8091 URL=http://127.0.0.1:8091 PROGRAM=$PWD/tmp/main
//     stet run slow/old_sweeps.stet -- 50000 75
//
// The numbers are the cars and the nights. Run it with 20000 360 too, on new data.
import exec
import json { Json }
import tasks
import web
import /test/airport { report, start }
import /test/large_lot { days_ago, in_under, last_month, parts_for, sweep, withdraw }

data Stay is Json { last_seen: Moment, ending: Text }
data Charge is Json { stay: Stay }
data CarCharge is Json { cents: Int, stays: List<Charge> }
data Statement is Json { total_cents: Int, cars: List<CarCharge> }

fn last_statement(api: web.Client) -> Statement {
  airport.timed(api, "GET", "/airlines/kite/statements/{last_month()}").parse_json<Statement>()
}

fn main() {
  [cars, nights] = Env.args().filter_map(it => it.to_int()) else panic("give the cars and nights")
  api = airport.operator()
  var server = start()
  airport.set_up(api, last_month())
  terms =
    `{"spaces":0,"rent_cents_per_space":0,"near_cents_per_day":2400,"remote_cents_per_day":1200}`
  _ = api.request("/airlines/kite/contract/{last_month()}", web.Request {
    method: "PUT",
    body: :json(terms),
  })

  entry = days_ago(nights + 1) + 2h
  _ = tasks.map_index(cars, max_tasks: 200, car => {
    _ = api.post("/lots/north/events", :json(report(car, "entry", entry)))
  })

  mistakes = [1h, 2h].map(later => sweep(api, entry + later, []))
  parts = parts_for(cars)
  for night in 1..=nights {
    for part in parts { _ = sweep(api, entry + 24h * night, part) }
  }

  if last_statement(api).total_cents != 0 { panic("a car that was found gone is charged") }

  in_under(3s, "withdrawing one mistake", () => withdraw(api, mistakes[0]))
  mended = last_statement(api)
  owed = CarCharge {
    cents: 2_400 * last_month().last_day().day,
    stays: [Charge { stay: Stay { last_seen: entry + 24h * nights, ending: "still_parked" } }],
  }

  if mended.cars != List.filled(cars, owed) { panic("a car isn't still parked") }

  in_under(3s, "withdrawing the other", () => withdraw(api, mistakes[1]))
  _ = in_under(3s, "a late part", () => sweep(api, entry + 36h, parts[0]))
  if last_statement(api) != mended { panic("a stay has changed") }

  _ = exec.stop(server, :kill, 0s)
  server = in_under(2m, "starting again", () => start())
  if last_statement(api) != mended { panic("a restart changed a stay") }
  if exec.stop(server, :term, 10s) is not :exited(0) { panic("the server didn't stop cleanly") }
}
