// Runs the built server on a month that's full of disputed trips, each split into two stays.
import json { Json }
import tasks
import ./airport { last_month, report, start, stop_cleanly, timed_request }

const cars = 2_500
const trips_per_car = 10

data Report is Json { at: Moment }
data Trip is Json { entry: Moment, reports: List<Report> }
data Disputed is Json { trips: List<Trip> }
data Month is Json { disputed_trips: Int }
data Months is Json { months: List<Month> }

fn main() {
  api = airport.operator()
  server = start()
  month = last_month()
  airport.set_up(api, month)
  _ = tasks.map_index(cars, max_tasks: 200, car => {
    for trip in 0..trips_per_car {
      entry = month.first_day().start_of_day() + 60h * trip
      report(api, car, "entry", entry)
      report(api, car, "absent", entry + 1h)
      report(api, car, "exit", entry + 2h)
    }
  })

  trips =
    timed_request(api, "GET", "/airlines/kite/disputed-trips/{month}").parse_json<Disputed>().trips
  if trips.size != cars * trips_per_car
      or trips.any(it => it.reports != [Report { at: it.entry + 1h }]) {
    panic("the disputed trips are wrong")
  }

  months = timed_request(api, "GET", "/airlines/kite/bills").parse_json<Months>().months
  if months.sum(it => it.disputed_trips) != trips.size {
    panic("the disputed trips are miscounted")
  }

  stop_cleanly(server)
}
