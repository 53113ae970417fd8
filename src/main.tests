// Tests of the whole server: several callers at once, failures, and who may see what.
import json
import tasks
import server/access_test { Customer }
import server/request_search
import server/scenarios { anonymous, as_user }
import server/two_worlds
import ./scene {
  add_airline, issue_bill, key_for, operator, rent_free, rented, report, set_terms, sweep,
  total_cents, with_airport, withdraw_report, withdraw_sweep,
}

with scenarios

test "when events race, each is saved once and one car gets the last space" {
  with_airport(() => {
    set_terms("2027-02", rented(1))
    statuses = simulate(
      only: [],
      () => tasks.map_index(4, i => report("entry", "CAR{i / 2}", "02-01T08:00").status()),
    )
    expect statuses.sorted() == [200, 200, 201, 201]
    now = operator().get("/airlines/kite/occupancy")
    expect now.int_at("covered") == 1 and now.int_at("overflow") == 1
    expect now.text_at("cars.0.plate") == "CAR0"
  })
}

test "when a gate's reads of a car race, each is kept and the earliest counts" {
  with_airport(() => {
    ids = simulate(only: [], () => tasks.map_index(3, i => {
      report("entry", "A", "02-01T08:00:0{i}").text_at("id")
    }))

    car = operator().get("/airlines/kite/cars/A")
    expect car.int_at("stays.size") == 1
    expect car.text_at("stays.0.began") == "2027-02-01T08:00:00.000Z"
    for i in 1..3 { expect car.text_at("reports.{i}.double_of") == ids[0] }
  })
}

test "when a trip's reports race with a withdrawal, it's listed once, with the one that stands" {
  with_airport(() => {
    set_terms("2027-02", rented(0))
    mistake = report("absent", "A", "02-02T08:00").text_at("id")
    replies = simulate(only: [], () => tasks.map_index(4, i => match i {
      0 => report("absent", "A", "02-03T08:00")
      1 => report("entry", "A", "02-01T08:00")
      2 => report("exit", "A", "02-04T08:00")
      else => operator().delete("/airlines/kite/cars/A/reports/{mistake}")
    }))

    listed = operator().get("/airlines/kite/disputed-trips/2027-02")
    expect listed.int_at("trips.size") == 1 and listed.int_at("trips.0.reports.size") == 1
    expect listed.text_at("trips.0.reports.0.id") == replies[0].text_at("id")
  })
}

test "when sweeps race with a gate event and a withdrawal, each counts once" {
  with_airport(() => {
    mistake = sweep("02-01T11:00", ["A"]).text_at("id")
    statuses = simulate(only: [], () => tasks.map_index(4, i => match i {
      0 | 1 => sweep("02-01T09:00", ["A"]).status()
      2 => report("entry", "A", "02-01T08:00").status()
      else => operator().delete("/lots/north/sweeps/{mistake}").status()
    }))

    expect statuses.sorted() == [200, 201, 201, 204]
    expect operator().get("/lots/north/sweeps?month=2027-02").int_at("sweeps.size") == 1
    car = operator().get("/airlines/kite/cars/A")
    expect car.text_at("stays.0.last_seen") == "2027-02-01T09:00:00.000Z"
  })
}

test "when sweeps race with a trip's exit and a withdrawal, the two that stand dispute it" {
  with_airport(() => {
    set_terms("2027-02", rented(0))
    _ = report("entry", "A", "02-01T08:00")
    mistake = sweep("02-03T02:00", ["A"]).text_at("id")
    _ = simulate(only: [], () => tasks.map_index(4, i => match i {
      0 => sweep("02-02T02:00", [])
      1 => sweep("02-04T02:00", [])
      2 => report("exit", "A", "02-05T08:00")
      else => operator().delete("/lots/north/sweeps/{mistake}")
    }))

    listed = operator().get("/airlines/kite/disputed-trips/2027-02")
    expect listed.int_at("trips.size") == 1
    expect listed.text_at("trips.0.missed_at") == "2027-02-02T02:00:00.000Z"
  })
}

test "whatever fails, a sweep is saved along with all that it fills in, or not at all" {
  with_airport(() => {
    set_terms("2027-02", rented(0))
    for plate in ["A", "B"] { _ = report("exit", plate, "02-01T09:00") }
    sent = simulate(() => sweep("02-01T08:00", ["A", "B"]))

    again = sweep("02-01T08:00", ["A", "B"])
    if sent.end is :status(201) { expect again.status() == 200 }
    expect total_cents("2027-02") == 240
  })
}

// Adds up what February's bills have asked for.
fn february_due() -> Int {
  revisions = operator().get("/airlines/kite/bills/2027-02").int_at("bill.revision")
  List
    .filled_by(revisions, i => {
      operator().get("/airlines/kite/bills/2027-02?revision={i + 1}").int_at("bill.due_cents")
    })
    .sum()
}

test "when bills race with a late exit, each minute is charged once" {
  with_airport(() => {
    set_terms("2027-02", rented(0))
    _ = report("entry", "A", "02-01T08:00")
    _ = report("exit", "A", "02-01T10:00")
    _ = simulate(only: [], () => tasks.map_index(3, i => {
      if i == 1 { report("exit", "A", "02-01T09:00") } else { issue_bill("2027-02") }
    }))

    expect issue_bill("2027-02").int_at("revision") <= 2
    expect february_due() == 120
  })
}

test "when removals of terms race with a bill, the earliest terms stay and the bill has some" {
  with_airport(() => {
    set_terms("2027-01", rented(1))
    set_terms("2027-02", rented(2))
    replies = simulate(only: [], () => tasks.map_index(4, i => match i {
      0 => issue_bill("2027-02")
      1 => operator().delete("/airlines/kite/contract/2027-01")
      else => operator().delete("/airlines/kite/contract/2027-02")
    }))

    expect replies.map(it => it.status()).sorted() == [201, 204, 404, 409]
    expect issue_bill("2027-02").int_at("total_cents") == 9_000 and february_due() == 9_000
  })
}

test "whatever fails, what was acknowledged is kept, and a retry charges nothing twice" {
  with_airport(() => {
    set_terms("2027-02", rented(0))
    _ = report("entry", "A", "02-01T08:00")
    (left, billed) = simulate(() => (report("exit", "A", "02-01T09:00"), issue_bill("2027-02")))

    left_again = report("exit", "A", "02-01T09:00")
    billed_again = issue_bill("2027-02")
    if left.end is :status(201) { expect left_again.status() == 200 }
    if billed.end is :status(201) { expect billed_again.status() == 200 }
    expect billed_again.int_at("revision") == 1 and february_due() == 120
  })
}

fn add_disputed_trip(airline: Str, plate: Str) {
  for hour, seen in ["entry", "absent", "exit"] {
    expect report(seen, plate, "02-01T0{hour}:00", airline: airline).status() == 201
  }
}

// An airline with a car, a bill and two managers, one of whom loses their key.
fn set_up_airline(name: Str) -> Customer {
  add_airline(name)
  for month in ["2027-02", "2027-03"] { set_terms(month, rented(1), name) }

  add_disputed_trip(name, name)
  _ = report("entry", name, "02-01T08:00", airline: name)
  mistake = report("absent", name, "03-01T09:00", airline: name)
  withdraw_report(name, mistake.text_at("id"), name)
  _ = report("present", name, "03-01T09:00", airline: name)
  expect issue_bill("2027-02", name).status() == 201

  sweep_id = sweep("02-02T08:00", [name]).text_at("id")
  expect operator().get("/lots/north/sweeps?month=2027-02").status() == 200
  withdraw_sweep(sweep_id)

  for role in ["gate", "attendant"] { _ = key_for(role, "north") }
  manager = key_for("manager", name)
  for path in [
    "cars/{name}",
    "statements/2027-02",
    "bills/2027-02",
    "bills?through=2027-02",
    "disputed-trips/2027-02",
  ] {
    expect manager.get("/airlines/{name}/{path}").status() == 200
  }

  spare = operator().post(
    "/keys",
    json.object()
      .put("holder", "{name} spare")
      .object("grant", json.object().put("manager", name))
      .finish(),
  )
  expect operator().delete("/airlines/{name}/contract/2027-03").status() == 204
  revoke = operator().new_request("DELETE", "/keys/{spare.text_at("id")}", "")
  Customer {
    people: [manager],
    staff: [operator()],
    staff_only: ["POST PUT DELETE /*", "/keys/*", "/lots/*"],
    leavers: [(as_user("{name}-spare").with_login(spare), revoke)],
  }
}

test "each route keeps airlines apart" {
  set_time_limit(5m)
  access_test.run(with_airport, set_up_airline)
}

test "no key but the airline's own manager's can read about it" {
  with_airport(() => {
    _ = set_up_airline("lark")
    for outsider in [
      key_for("manager", "kite"),
      key_for("gate", "north"),
      key_for("attendant", "north"),
    ] {
      for path in [
        "", "/occupancy", "/cars/lark", "/statements/2027-02", "/bills", "/bills/2027-02",
        "/disputed-trips/2027-02",
      ] {
        expect outsider.get("/airlines/lark{path}").status() == 403
      }

      expect outsider.post("/airlines/lark/bills/2027-02", "").status() == 403
    }
  })
}

// Both airlines use the same lot, and have a car with the same plate.
test "nothing that a manager is sent depends on another airline, or on whether there is one" {
  set_time_limit(5m)
  two_worlds.run(with_airport, worlds => {
    set_terms("2027-02", rented(1))
    manager = key_for("manager", "kite")
    _ = report("entry", "AB1", "02-01T09:00")
    _ = worlds.secretly(owner: operator(), outsiders: [manager], () => {
      add_airline("lark")
      set_terms("2027-02", rent_free(0), "lark")
      _ = report("exit", "AB1", "02-01T09:00", airline: "lark")
      expect sweep("02-01T08:00", ["AB1", "LARK1"]).status() == 201
      billed = issue_bill("2027-02", "lark")
      expect billed.status() == 201
      billed
    })

    expect manager.delete("/airlines/lark/contract/2027-02").status() == 403
    _ = report("present", "AB1", "03-01T00:00")
    expect issue_bill("2027-02").status() == 201
  })
}

test "another airline's car with the same plate neither adds a disputed trip nor disputes one" {
  with_airport(() => {
    set_terms("2027-02", rented(1))
    _ = report("entry", "AB1", "02-01T00:00")
    _ = report("exit", "AB1", "02-01T09:00")
    paths = ["/airlines/kite/disputed-trips/2027-02", "/airlines/kite/bills"]
    before = paths.map(path => operator().get(path).body)
    add_airline("kite-2")
    add_disputed_trip("kite-2", "AB1")
    expect paths.map(path => operator().get(path).body) == before
  })
}

test "no sequence of requests breaks a rule" (seed: request_search.Seed) {
  request_search.run(with_airport, seed, set_up_airline)
}
