// Runs the built server on a lot that's swept 10 times a day for a month, and whose 20,000 cars
// belong to no airline.
import json { Json }
import tasks
import web
import ./airport { last_month, parts_for, start, stop_cleanly, sweep, timed_request, withdraw }

const cars = 20_000
const days = 28
const sweeps_per_day = 10

data Sweep is Json { id: Text, plates: Int, unmatched: List<Text> }
data Page is Json { sweeps: List<Sweep>, next: Text? }

fn page_after(api: web.Client, id: Text?) -> Page {
  month = last_month()
  path: Url = if id is some(last) {
    "/lots/north/sweeps?month={month}&after={last}"
  } else {
    "/lots/north/sweeps?month={month}"
  }

  timed_request(api, "GET", path).parse_json<Page>()
}

fn main() {
  api = airport.operator()
  server = start()
  airport.set_up(api, last_month())
  first = last_month().first_day().start_of_day()
  parts = parts_for(cars)
  sent = tasks.map_index(days * sweeps_per_day, max_tasks: 4, number => {
    at = first + 24h * (number / sweeps_per_day) + 2h * (number % sweeps_per_day)
    parts.map(part => sweep(api, at, part))
  })

  ids = sent.flat_map(it => it)
  var after: Text? = none
  for expected in ids.chunks(200) {
    page = page_after(api, after)
    if page.sweeps.map(it => it.id) != expected
        or page.sweeps.any(it => it.unmatched.size != 2_000) {
      panic("a page has the wrong sweeps")
    }

    if page.next != (if expected.last() == ids.last() { none } else { expected.last() }) {
      panic("a page has the wrong `next`")
    }

    after = page.next
  }

  second = page_after(api, ids[199])
  withdraw(api, ids[199])
  if page_after(api, ids[199]) != second { panic("a withdrawn sweep lost its place") }
  stop_cleanly(server)
}
