// Runs the built server on a lot with a year of nightly sweeps, whose 2,000 cars never leave.
import json { Json }
import tasks
import web
import ./airport {
  in_under, kill, last_month, page_of, parts_for, report, start, stop_cleanly, sweep, timed,
  timed_request, withdraw,
}

const cars = 2_000
const nights = 365

// These take about a millisecond each, so this leaves room for a slow disk and a busy machine.
const gate_events = 100
const time_for_gate_events = 10s

data Sweep is Json { plates: Int, unmatched: List<Text> }
data Sweeps is Json { sweeps: List<Sweep> }

fn check_stay(api: web.Client, car: Int, began: Moment, last_seen: Moment) {
  first = page_of(api, car).stays.first() else panic("a stay is missing")
  if (first.began, first.last_seen) != (began, last_seen) { panic("a stay is wrong") }
}

fn main() {
  api = airport.operator()
  var server = start()
  month = last_month()
  airport.set_up(api, month)
  last_night = Clock.now().round_down(1s) - 1h
  first_night = last_night - 24h * (nights - 1)
  entry = first_night - 1h

  // The gate misses CAR0's entry.
  _ = tasks.map_index(cars - 1, max_tasks: 200, car => { report(api, car + 1, "entry", entry) })

  [plates] = parts_for(cars) else panic("one sweep can list them all")
  ids = timed(
    "{nights} sweeps",
    () => List.filled_by(nights, night => sweep(api, first_night + 24h * night, plates)),
  )
  check_stay(api, 1, entry, last_night)

  listed = timed_request(api, "GET", "/lots/north/sweeps?month={month}").parse_json<Sweeps>().sweeps
  if listed != List.filled(month.last_day().day, Sweep { plates: cars, unmatched: ["CAR0"] }) {
    panic("the list of sweeps is wrong")
  }

  for id in [ids[1], ids[nights - 1]] { timed("a withdrawal", () => withdraw(api, id)) }
  kill(server)
  server = start()

  // Each of these has to follow its car through the whole year.
  in_under(time_for_gate_events, "{gate_events} events", () => {
    for car in 0..gate_events {
      report(api, car, if car == 0 { "exit" } else { "entry" }, last_night)
    }
  })

  check_stay(api, 0, first_night, last_night)
  check_stay(api, 1, entry, last_night - 24h)
  stop_cleanly(server)
}
