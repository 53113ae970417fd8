// Helpers for the tests that run the real server on a simulated network, disk and clock. Each of
// those begins just after 09:00 on 2027-03-01.
import json { Json }
import server/scenarios { Reply, TestClient, as_user, kill, start }
import ./contract { Spaces, Terms }
import ./main
import ./model { ShownStay }

const operator_token = "the-operators-long-token"

pub fn with_server(scene: fn()) {
  scenarios.run(main.main, settings: ["OPERATOR_TOKEN={operator_token}"], scene)
}

pub fn operator() -> TestClient {
  as_user("operator").with_header("authorization", "Bearer {operator_token}")
}

pub fn add_airline(name: Str) {
  body = json.object().put("airline", name).put("title", "{name} air").finish()
  expect operator().post("/airlines", body).status() == 201
}

// Returns a client with a new key. `place` is a lot, or for a manager an airline.
pub fn key_for(role: Str, place: Str) -> TestClient {
  body =
    json.object().put("holder", "{place} {role}").object("grant", json.object().put(role, place))
  as_user("{place}-{role}").with_login(operator().post("/keys", body.finish()))
}

// Runs the scene with a near lot "north", a remote lot "field" and an airline "kite".
pub fn with_airport(scene: fn()) {
  with_server(() => {
    expect operator().post("/lots", `{"lot":"north","zone":"near"}`).status() == 201
    expect operator().post("/lots", `{"lot":"field","zone":"remote"}`).status() == 201
    add_airline("kite")
    scene()
  })
}

// Runs the check, and then again after a restart.
pub fn across_a_restart(check: fn()) {
  check()
  kill()
  start([])
  check()
}

// Tests write a time in 2027 as "02-01T08:00", or with its seconds as "02-01T08:00:05".
fn in_full(at: Str) -> Text {
  if at.count(":") == 1 { "2027-{at}:00Z" } else { "2027-{at}Z" }
}

fn in_short(at: Moment) -> Text {
  with_seconds = "{at}"[5..19]
  with_seconds.trim_suffix(":00")
}

// A time on a day of February.
pub fn on(date: Int, clock: Str = "08:00") -> Text { "02-{date.zero_pad(2)}T{clock}" }

// Sends a gate event or a lot check. `at` is in RFC 3339.
pub fn send_report(seen: Str, plate: Str, at: Str, lot: Str, airline: Str) -> Reply {
  body = json.object().put("airline", airline).put("plate", plate).put("at", at)
  (route, field) = if seen is "entry" | "exit" {
    ("events", "direction")
  } else {
    ("checks", "found")
  }

  operator().post("/lots/{lot}/{route}", body.put(field, seen).finish())
}

pub fn report(seen: Str, plate: Str, at: Str, lot: Str = "north", airline: Str = "kite") -> Reply {
  send_report(seen, plate, in_full(at), lot, airline)
}

// Reports a new sighting of one of Kite's cars on a day of February, and returns its id.
pub fn saw(seen: Str, plate: Str, date: Int, clock: Str = "08:00", lot: Str = "north") -> Text {
  reply = report(seen, plate, on(date, clock), lot)
  expect reply.status() == 201
  reply.text_at("id")
}

pub fn withdraw_report(plate: Str, id: Str, airline: Str = "kite") {
  expect operator().delete("/airlines/{airline}/cars/{plate}/reports/{id}").status() == 204
}

// `at` is in RFC 3339.
pub fn send_sweep(at: Str, plates: [Text], lot: Str) -> Reply {
  operator().post("/lots/{lot}/sweeps", json.object().put("at", at).put("plates", plates).finish())
}

pub fn sweep(at: Str, plates: [Text], lot: Str = "north") -> Reply {
  send_sweep(in_full(at), plates, lot)
}

// Sends a new sweep of north at 02:00 on a day of February, and returns its id.
pub fn swept(date: Int, plates: [Text]) -> Text {
  reply = sweep(on(date, "02:00"), plates)
  expect reply.status() == 201
  reply.text_at("id")
}

pub fn withdraw_sweep(id: Str, lot: Str = "north") {
  expect operator().delete("/lots/{lot}/sweeps/{id}").status() == 204
}

// $90 for each space, and for overflow 2 cents a minute if near, or 1 if remote.
pub fn rented(spaces: Spaces) -> Terms {
  Terms {
    spaces,
    rent_cents_per_space: 9_000,
    near_cents_per_day: 2_880,
    remote_cents_per_day: 1_440,
  }
}

// No rent, and for overflow $24 a day if near, or $12 if remote.
pub fn rent_free(spaces: Spaces) -> Terms {
  Terms { spaces, rent_cents_per_space: 0, near_cents_per_day: 2_400, remote_cents_per_day: 1_200 }
}

pub fn set_terms(from_month: Str, terms: Terms, airline: Str = "kite") {
  reply = operator().put("/airlines/{airline}/contract/{from_month}", json.encode(terms))
  expect reply.status() == 200
}

pub fn total_cents(month: Str, airline: Str = "kite") -> Int {
  operator().get("/airlines/{airline}/statements/{month}").int_at("total_cents")
}

pub fn issue_bill(month: Str, airline: Str = "kite") -> Reply {
  operator().post("/airlines/{airline}/bills/{month}", "")
}

// Where Kite's February stands in its list of months, as in "ready, 1 disputed".
pub fn february() -> Text {
  reply = operator().get("/airlines/kite/bills?through=2027-02")
  "{reply.text_at("months.0.status")}, {reply.int_at("months.0.disputed_trips")} disputed"
}

data ShownCar is Json { stays: List<ShownStay> }

// Each of the stays of one of Kite's cars, as in "north 02-01T08:00 02-04T08:00 found_gone
// [no_exit]".
pub fn stays_of(plate: Str) -> List<Text> {
  json.decode<ShownCar>(operator().get("/airlines/kite/cars/{plate}").body).stays.map(it => {
    "{it.lot} {in_short(it.began)} {in_short(it.last_seen)} {it.ending} [{it.flags.join(",")}]"
  })
}
