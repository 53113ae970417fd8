// Helpers for the tests that run the real server on a simulated network, disk and clock. Each of
// those begins just after 09:00 on 2027-03-01.
import json
import server/scenarios { Reply, TestClient, as_user }
import ./main

const operator_token = "the-operators-long-token"

pub fn with_server(scene: fn()) {
  scenarios.run(main.main, settings: ["OPERATOR_TOKEN={operator_token}"], scene)
}

pub fn operator() -> TestClient {
  as_user("operator").with_header("authorization", "Bearer {operator_token}")
}

pub fn add_airline(name: Str) {
  body = json.object().put("airline", name).put("title", "{name} air").finish()
  expect operator().post("/airlines", body).status() == 201
}

// Returns a client with a new key. `place` is a lot, or for a manager an airline.
pub fn key_for(role: Str, place: Str) -> TestClient {
  body =
    json.object().put("holder", "{place} {role}").object("grant", json.object().put(role, place))
  as_user("{place}-{role}").with_login(operator().post("/keys", body.finish()))
}

// Runs the scene with a near lot "north", a remote lot "field" and an airline "kite".
pub fn with_airport(scene: fn()) {
  with_server(() => {
    expect operator().post("/lots", `{"lot":"north","zone":"near"}`).status() == 201
    expect operator().post("/lots", `{"lot":"field","zone":"remote"}`).status() == 201
    add_airline("kite")
    scene()
  })
}

// Reports a sighting of one of Kite's cars. `at` is a time in 2027, such as "02-01T08:00".
pub fn report(seen: Str, plate: Str, at: Str, lot: Str = "north") -> Reply {
  report_exactly(seen, plate, "{at}:00", lot)
}

// The same, where `at` has its seconds.
pub fn report_exactly(seen: Str, plate: Str, at: Str, lot: Str = "north") -> Reply {
  body = json.object().put("airline", "kite").put("plate", plate).put("at", "2027-{at}Z")
  (route, field) = if seen is "entry" | "exit" {
    ("events", "direction")
  } else {
    ("checks", "found")
  }

  operator().post("/lots/{lot}/{route}", body.put(field, seen).finish())
}

// Sends a sweep. `at` is as for a report.
pub fn sweep(at: Str, plates: [Text], lot: Str = "north") -> Reply {
  body = json.object().put("at", "2027-{at}:00Z").put("plates", plates)
  operator().post("/lots/{lot}/sweeps", body.finish())
}

// Kite then pays $90 for each space, and for overflow 2 cents a minute if near, or 1 if remote.
pub fn set_spaces(from_month: Str, spaces: Int) {
  terms = json.object()
    .put("spaces", spaces)
    .put("rent_cents_per_space", 9_000)
    .put("near_cents_per_day", 2_880)
    .put("remote_cents_per_day", 1_440)
  expect operator().put("/airlines/kite/contract/{from_month}", terms.finish()).status() == 200
}

// From January, Kite has no spaces and no rent, and pays $24 a day if near, or $12 if remote.
pub fn set_no_spaces() {
  terms =
    `{"spaces":0,"rent_cents_per_space":0,"near_cents_per_day":2400,"remote_cents_per_day":1200}`
  expect operator().put("/airlines/kite/contract/2027-01", terms).status() == 200
}

pub fn total_cents(month: Str) -> Int {
  operator().get("/airlines/kite/statements/{month}").int_at("total_cents")
}

pub fn issue_bill(month: Str) -> Reply { operator().post("/airlines/kite/bills/{month}", "") }
