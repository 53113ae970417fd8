// Helpers for the scripts that run the built server.
import exec
import json
import settings
import time
import web

const token = "the-operators-long-token"
pub const spaces = 3_000

pub fn operator() -> web.Client {
  url = settings.url("URL") else panic("URL isn't set")
  web.Client { site: web.site(url), auth: web.bearer_from_secret(token, url) }
}

// Starts the server, and waits until it says that it's ready.
pub fn start() -> exec.Child {
  program = settings.program("PROGRAM") else panic("PROGRAM isn't set")
  options = exec.Start {
    output: :pipe,
    error: :discard,
    settings: [exec.EnvVar { name: "OPERATOR_TOKEN", value: token }],
    overrides: exec.any_environment(),
  }

  :started(server) = exec.start(program, options) else panic("the server didn't start")
  if Exec.stream(server, :output)?.next() is none { panic("the server didn't start") }
  server
}

pub fn timed(api: web.Client, method: Str, path: Url) -> web.Response {
  began = Clock.monotonic()
  response = api.request(path, web.Request { method, max_body: 64 << 20 })
  Console.print("{method} {Str(path)}: {response.body.size} bytes in {Clock.monotonic() - began}")
  response
}

pub fn report(car: Int, seen: Str, at: Moment) -> Text {
  json.object()
    .put("airline", "kite")
    .put("plate", "CAR{car}")
    .put(if seen is "absent" | "present" { "found" } else { "direction" }, seen)
    .put("at", "{at}")
    .finish()
}

pub fn set_rent(api: web.Client, month: time.YearMonth, cents: Int) {
  terms = json.object()
    .put("spaces", spaces)
    .put("rent_cents_per_space", cents)
    .put("near_cents_per_day", 1_440)
    .put("remote_cents_per_day", 0)
    .finish()
  _ = api.request("/airlines/kite/contract/{month}", web.Request {
    method: "PUT",
    body: :json(terms),
  })
}

pub fn set_up(api: web.Client, month: time.YearMonth) {
  _ = api.post("/lots", :json(`{"lot":"north","zone":"near"}`))
  _ = api.post("/airlines", :json(`{"airline":"kite","title":"Kite Air"}`))
  set_rent(api, month, 0)
}
