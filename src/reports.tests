import json
import server/scenarios { day, kill, move_clock, start }
import ./scene {
  across_a_restart, february, key_for, on, operator, rent_free, report, saw, set_terms, stays_of,
  total_cents, with_airport, withdraw_report,
}

with scenarios

test "a late exit splits a car's stays where it belongs" {
  with_airport(() => {
    expect report("entry", "AB1", "02-01T08:00").status() == 201
    expect report("entry", "AB1", "02-10T08:00").status() == 201
    before = operator().get("/airlines/kite/cars/AB1")
    expect before.text_at("stays.0.ending") == "seen_again"
    expect before.json_at("stays.0.flags") == `["no_exit"]`

    expect report("exit", "AB1", "02-04T08:00").status() == 201
    after = operator().get("/airlines/kite/cars/AB1")
    expect after.int_at("stays.size") == 2 and after.json_at("stays.0.flags") == "[]"
    expect after.text_at("stays.0.last_seen") == "2027-02-04T08:00:00.000Z"
    expect after.text_at("reports.1.seen") == "exit"
  })
}

test "an event that's sent again, however its plate is spelled, is saved once" {
  with_airport(() => {
    first = report("entry", "ab-1", "02-01T08:00")
    again = report("entry", "AB 1", "02-01T08:00")
    expect again.status() == 200 and again.text_at("id") == first.text_at("id")
    expect operator().get("/airlines/kite/cars/Ab1").int_at("reports.size") == 1
  })
}

test "a car that enters with a small ß and leaves with a capital one is one car" {
  with_airport(() => {
    set_terms("2027-01", rent_free(0))
    _ = report("entry", "aß1", "02-01T08:00")
    _ = report("exit", "Aẞ1", "02-03T08:00")
    shown = operator().get("/airlines/kite/statements/2027-02")
    expect shown.int_at("cars.size") == 1 and shown.text_at("cars.0.plate") == "Aß1"
    expect shown.int_at("cars.0.stays.size") == 1
    expect shown.json_at("cars.0.stays.0.stay.flags") == "[]"
    expect shown.int_at("total_cents") == 4_800
    expect operator().get("/airlines/kite/bills").text_at("months.1.status") == "ready"
  })
}

test "a repeat is known after a restart, in another time zone, and however late it is" {
  with_airport(() => {
    event =
      `{"airline":"kite","plate":"AB1","direction":"exit","at":"2027-02-01T08:00:00.123456789Z"}`
    first = operator().post("/lots/north/events", event)
    kill()
    start([])
    for delay in [0s, day * 400] {
      move_clock(delay)
      for repeat in [copy event, event.replace("T08", "T10").replace("Z", "+02:00")] {
        again = operator().post("/lots/north/events", repeat)
        expect again.status() == 200 and again.text_at("id") == first.text_at("id")
      }
    }
  })
}

test "an event needs the lot's gate, a known airline and a likely time" {
  with_airport(() => {
    event = `{"airline":"kite","plate":"AB1","direction":"entry","at":"2027-03-01T09:04:00Z"}`
    gate = key_for("gate", "north")
    expect gate.post("/lots/field/events", event).status() == 403
    expect key_for("attendant", "north").post("/lots/north/events", event).status() == 403
    expect operator().post("/lots/nowhere/events", event).status() == 404
    for (right, wrong, code) in [
      ("kite", "lark", "unknown_airline"),
      ("09:04", "09:07", "in_the_future"),
      ("2027", "2025", "too_old"),
    ] {
      expect gate.post("/lots/north/events", event.replace(right, wrong)).text_at("error") == code
    }

    expect operator().get("/airlines/kite/cars/AB1").status() == 404
    expect gate.post("/lots/north/events", event).status() == 201
  })
}

test "a withdrawn report stops counting, even if it's sent again" {
  with_airport(() => {
    _ = report("entry", "AB1", "02-01T08:00")
    mistake = report("absent", "AB1", "02-02T08:00").text_at("id")
    _ = report("exit", "AB1", "02-04T08:00")
    expect operator().get("/airlines/kite/cars/AB1").int_at("stays.size") == 2

    path = "/airlines/kite/cars/AB1/reports/{mistake}"
    expect key_for("manager", "kite").delete(path).status() == 403
    expect operator().delete(path.replace("AB1", "AB2")).status() == 404
    for _ in 0..2 { expect operator().delete(path).status() == 204 }
    expect report("absent", "AB1", "02-02T08:00").status() == 200

    car = operator().get("/airlines/kite/cars/AB1")
    expect car.int_at("stays.size") == 1 and car.json_at("stays.0.flags") == "[]"
    expect car.text_at("reports.1.withdrawn").starts_with("2027-03-01")
  })
}

test "an exit that was withdrawn by mistake can be sent again, timed a second later" {
  with_airport(() => {
    set_terms("2026-03", rent_free(0))
    _ = saw("entry", "E1", 1)
    exit = saw("exit", "E1", 3)
    withdraw_report("E1", exit)
    again = report("exit", "E1", on(3))
    expect again.status() == 200 and again.text_at("id") == exit
    expect stays_of("E1") == ["north {on(1)} {on(1)} still_parked [no_exit]"]
    expect february() == "doubtful_stays, 0 disputed"

    _ = saw("exit", "E1", 3, "08:00:01")
    across_a_restart(() => {
      expect not operator().get("/airlines/kite/cars/E1").contains("double_of")
      expect february() == "ready, 0 disputed" and total_cents("2027-02") == 4_800
    })
  })
}

test "a lot check that's sent again doesn't park a car that has left" {
  with_airport(() => {
    set_terms("2027-01", rent_free(0))
    _ = report("entry", "B1", "02-01T08:00")
    first = report("present", "B1", "02-02T08:00")
    _ = report("exit", "B1", "02-03T08:00")
    again = report("present", "B1", "02-02T08:00")
    expect again.status() == 200 and again.text_at("id") == first.text_at("id")

    for untimed in [
      `{"airline":"kite","plate":"B1","found":"present"}`,
      `{"airline":"kite","plate":"B1","found":"present","at":null}`,
    ] {
      refused = operator().post("/lots/north/checks", untimed)
      expect refused.status() == 400 and refused.text_at("error") == "bad_request"
    }

    car = operator().get("/airlines/kite/cars/B1")
    expect car.int_at("reports.size") == 3
    expect car.int_at("stays.size") == 1 and car.json_at("stays.0.flags") == "[]"
    expect total_cents("2027-02") == 4_800
  })
}

type FewDays = Int where 1 <= it <= 4
type Field = airline | plate | kind | at

// A gate event or a lot check, which may lack a field.
data Draft { seen: stays.Seen, day: FewDays, is_north: Bool, left_out: Field? }
type Drafts = List<Draft> where it.size <= 12

fn Draft.send(self) -> scenarios.Reply {
  (route, kind) = if @seen is :entry | :exit {
    ("events", "direction")
  } else {
    ("checks", "found")
  }

  var body = json.object()
  if @left_out != :airline { body = body.put("airline", "kite") }
  if @left_out != :plate { body = body.put("plate", "AB1") }
  if @left_out != :kind { body = body.put(kind, @seen.name) }
  if @left_out != :at { body = body.put("at", "2027-02-0{@day}T08:00:00Z") }
  lot = if @is_north { "north" } else { "field" }
  operator().post("/lots/{lot}/{route}", body.finish())
}

test "whatever a gate or an attendant sent, sending it again later changes nothing" (
  drafts: Drafts,
) {
  with_airport(() => {
    replies = drafts.map(it => it.send())
    before = operator().get("/airlines/kite/cars/AB1").body
    move_clock(1h)
    for i, draft in drafts {
      expect draft.send().body == replies[i].body
      expect operator().get("/airlines/kite/cars/AB1").body == before
    }
  })
}
