// Runs the built server on a very large lot that was full before its gates began to report. That
// takes minutes, so it isn't in test/. After `stet build`, run it from the project's top:
//
//     export DATA=$(mktemp -d) PORT=8091 URL=http://127.0.0.1:8091 PROGRAM=$PWD/tmp/main
//     stet run slow/no_entries.stet
import tasks
import /test/airport {
  Stay, days_ago, in_under, last_month, page_of, parts_for, report, start, stop_cleanly, sweep,
}

const cars = 20_000
const nights = 350

fn main() {
  api = airport.operator()
  server = start()
  airport.set_up(api, last_month())
  last_night = days_ago(1) + 2h
  first_night = last_night - 24h * nights
  parts = parts_for(cars)
  for night in 0..nights {
    for part in parts { _ = sweep(api, first_night + 24h * night, part) }
  }

  _ = in_under(10m, "checking each car", () => tasks.map_index(cars, max_tasks: 50, car => {
    report(api, car, "present", last_night - 18h)
  }))

  for part in parts {
    _ = in_under(1s, "a part on time", () => sweep(api, last_night, part))
  }

  expected = [
    Stay {
      began: first_night,
      last_seen: last_night,
      ending: "still_parked",
      flags: ["no_entry", "no_exit", "swept"],
    },
  ]

  for car in 0..cars {
    if page_of(api, car).stays != expected { panic("a stay is wrong") }
  }

  stop_cleanly(server)
}
