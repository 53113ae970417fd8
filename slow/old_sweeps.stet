// Runs the built server on a very large lot, and withdraws and sends sweeps that are months old.
// That takes minutes, so it isn't in test/. After `stet build`, run it from the project's top:
//
//     export DATA=$(mktemp -d) PORT=8091 URL=http://127.0.0.1:8091 PROGRAM=$PWD/tmp/main
//     stet run slow/old_sweeps.stet -- 50000 75
//
// The numbers are the cars and the nights. Run it with 20000 360 too, on new data.
import json { Json }
import tasks
import web
import /test/airport {
  Stay, Terms, days_ago, in_under, kill, last_month, parts_for, report, start, stop_cleanly, sweep,
  timed_request, withdraw,
}

data Charge is Json { stay: Stay }
data CarCharge is Json { cents: Int, stays: List<Charge> }
data Statement is Json { total_cents: Int, cars: List<CarCharge> }

fn last_statement(api: web.Client) -> Statement {
  timed_request(api, "GET", "/airlines/kite/statements/{last_month()}").parse_json<Statement>()
}

fn main() {
  [cars, nights] = Env.args().filter_map(it => it.to_int()) else panic("give the cars and nights")
  api = airport.operator()
  var server = start()
  airport.set_up(api, last_month(), Terms { spaces: 0, near_cents_per_day: 2_400 })

  entry = days_ago(nights + 1) + 2h
  _ = tasks.map_index(cars, max_tasks: 200, car => { report(api, car, "entry", entry) })

  mistakes = [1h, 2h].map(later => sweep(api, entry + later, []))
  parts = parts_for(cars)
  for night in 1..=nights {
    for part in parts { _ = sweep(api, entry + 24h * night, part) }
  }

  if last_statement(api).total_cents != 0 { panic("a car that was found gone is charged") }

  in_under(3s, "withdrawing one mistake", () => withdraw(api, mistakes[0]))
  mended = last_statement(api)
  owed = CarCharge {
    cents: 2_400 * last_month().last_day().day,
    stays: [
      Charge {
        stay: Stay {
          began: entry,
          last_seen: entry + 24h * nights,
          ending: "still_parked",
          flags: ["no_exit", "swept"],
        },
      },
    ],
  }

  if mended.cars != List.filled(cars, owed) { panic("a car isn't still parked") }

  in_under(3s, "withdrawing the other", () => withdraw(api, mistakes[1]))
  _ = in_under(3s, "a late part", () => sweep(api, entry + 36h, parts[0]))
  if last_statement(api) != mended { panic("a stay has changed") }

  kill(server)
  server = in_under(2m, "starting again", () => start())
  if last_statement(api) != mended { panic("a restart changed a stay") }
  stop_cleanly(server)
}
