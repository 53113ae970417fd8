// Helpers for the scripts that run the built server. It has one lot, north, and one airline, Kite,
// whose cars are numbered from 0.
import exec
import json { Json }
import settings
import time { YearMonth }
import web

const token = "the-operators-long-token"
pub const spaces = 3_000

pub fn operator() -> web.Client {
  url = settings.url("URL") else panic("URL isn't set")
  web.Client { site: web.site(url), auth: web.bearer_from_secret(token, url) }
}

// Starts the server, and waits until it says that it's ready.
pub fn start() -> exec.Child {
  program = settings.program("PROGRAM") else panic("PROGRAM isn't set")
  options = exec.Start {
    output: :pipe,
    error: :discard,
    settings: [exec.EnvVar { name: "OPERATOR_TOKEN", value: token }],
    overrides: exec.any_environment(),
  }

  :started(server) = exec.start(program, options) else panic("the server didn't start")
  if Exec.stream(server, :output)?.next() is none { panic("the server didn't start") }
  server
}

pub fn kill(server: exec.Child) { _ = exec.stop(server, :kill, 0s) }

pub fn stop_cleanly(server: exec.Child) {
  if exec.stop(server, :term, 10s) is not :exited(0) { panic("the server didn't stop cleanly") }
}

// The start of the day, in UTC.
pub fn days_ago(days: Int) -> Moment { time.date(Clock.now()).start_of_day() - 24h * days }

pub fn last_month() -> YearMonth {
  time.date(Clock.now()).year_month().plus_months(-1) else panic("last month exists")
}

// Prints how long the step takes, and panics if that's over the limit.
pub fn in_under<T, E>(limit: Duration, name: Str, step: fn() -> T fails E) -> T {
  began = Clock.monotonic()
  result = step()
  took = Clock.monotonic() - began
  Console.print("{name}: {took}")
  if took > limit { panic("that was too slow") }
  result
}

// Prints how long the step takes.
pub fn timed<T, E>(name: Str, step: fn() -> T fails E) -> T { in_under(forever, name, step) }

// Sends a request whose reply may be large, and prints how long it takes.
pub fn timed_request(api: web.Client, method: Str, path: Url) -> web.Response {
  timed("{method} {Str(path)}", () => api.request(path, web.Request { method, max_body: 64 << 20 }))
}

// Unless a script says otherwise, there's no rent, and overflow costs a cent a minute.
pub data Terms is Json {
  spaces: Int = spaces,
  rent_cents_per_space: Int = 0,
  near_cents_per_day: Int = 1_440,
  remote_cents_per_day: Int = 0,
}

pub fn set_terms(api: web.Client, month: YearMonth, terms: Terms) {
  _ = api.request("/airlines/kite/contract/{month}", web.Request {
    method: "PUT",
    body: :json(json.encode(terms)),
  })
}

pub fn set_up(api: web.Client, month: YearMonth, terms: Terms = Terms {}) {
  _ = api.post("/lots", :json(`{"lot":"north","zone":"near"}`))
  _ = api.post("/airlines", :json(`{"airline":"kite","title":"Kite Air"}`))
  set_terms(api, month, terms)
}

// Sends a gate event or a lot check, and returns the status of any reply.
pub fn send_report(api: web.Client, car: Int, seen: Str, at: Moment) -> u16? {
  (route, field) = if seen is "entry" | "exit" {
    ("events", "direction")
  } else {
    ("checks", "found")
  }

  body =
    json.object().put("airline", "kite").put("plate", "CAR{car}").put(field, seen).put("at", "{at}")
  api.send("/lots/north/{route}", web.Request { method: "POST", body: :json(body.finish()) })
    .status()
}

// Panics unless the report is saved as a new one.
pub fn report(api: web.Client, car: Int, seen: Str, at: Moment) {
  if send_report(api, car, seen, at) != 201 { panic("a report wasn't saved") }
}

// The plates of all of the cars, as the parts of a sweep.
pub fn parts_for(cars: Size, part_size: Size = 2_000) -> List<List<Text>> {
  List.filled_by(cars, car => "CAR{car}").chunks(part_size).map(part => copy part)
}

data Saved is Json { id: Text }

// Returns the sweep's id, and panics unless it's new.
pub fn sweep(api: web.Client, at: Moment, plates: [Text]) -> Text {
  body = json.object().put("at", "{at}").put("plates", plates).finish()
  response = api.post("/lots/north/sweeps", :json(body))
  if response.status != 201 { panic("a sweep was taken for a repeat") }
  response.parse_json<Saved>().id
}

pub fn withdraw(api: web.Client, id: Str) {
  _ = api.request("/lots/north/sweeps/{id}", web.Request { method: "DELETE" })
}

pub data Stay is Json { began: Moment, last_seen: Moment, ending: Text, flags: List<Text> }
pub data Report is Json { id: Text, double_of: Text? }
pub data Car is Json { stays: List<Stay>, reports: List<Report> }

pub fn page_of(api: web.Client, car: Int) -> Car {
  api.get("/airlines/kite/cars/CAR{car}").parse_json<Car>()
}
