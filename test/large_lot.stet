// Helpers for the scripts that sweep a large lot, whose cars are numbered from 0.
import json { Json }
import time
import web

data Saved is Json { id: Text }
pub data Stay is Json { began: Moment, last_seen: Moment, ending: Text, flags: List<Text> }
data Car is Json { stays: List<Stay> }

// The start of the day, in UTC.
pub fn days_ago(days: Int) -> Moment { time.date(Clock.now()).start_of_day() - 24h * days }

pub fn last_month() -> time.YearMonth {
  time.date(Clock.now()).year_month().plus_months(-1) else panic("last month exists")
}

// The plates of all of the cars, as the parts of a sweep.
pub fn parts_for(cars: Size, part_size: Size = 2_000) -> List<List<Text>> {
  List.filled_by(cars, car => "CAR{car}").chunks(part_size).map(part => copy part)
}

// Returns the sweep's id, and panics unless it's new.
pub fn sweep(api: web.Client, at: Moment, plates: [Text], lot: Str = "north") -> Text {
  body = json.object().put("at", "{at}").put("plates", plates).finish()
  response = api.post("/lots/{lot}/sweeps", :json(body))
  if response.status != 201 { panic("a sweep was taken for a repeat") }
  response.parse_json<Saved>().id
}

pub fn withdraw(api: web.Client, id: Str) {
  _ = api.request("/lots/north/sweeps/{id}", web.Request { method: "DELETE" })
}

pub fn stays_of(api: web.Client, car: Int) -> List<Stay> {
  api.get("/airlines/kite/cars/CAR{car}").parse_json<Car>().stays
}

pub fn in_under<T, E>(limit: Duration, name: Str, step: fn() -> T fails E) -> T {
  began = Clock.monotonic()
  result = step()
  took = Clock.monotonic() - began
  Console.print("{name}: {took}")
  if took > limit { panic("that was too slow") }
  result
}
