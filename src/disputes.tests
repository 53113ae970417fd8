import json { Json }
import server/scenarios { kill, start }
import ./scene {
  across_a_restart, add_airline, february, issue_bill, key_for, on, operator, rent_free, report,
  saw, set_terms, stays_of, sweep, swept, total_cents, with_airport, withdraw_report,
  withdraw_sweep,
}

with scenarios

// Each trip's plate, lot and days, and the ids of its reports.
fn disputed_trips(month: Str = "2027-02") -> Text {
  reply = operator().get("/airlines/kite/disputed-trips/{month}")
  json.decode<TripsReply>(reply.body).trips
    .map(trip => {
      days = "{time.date(trip.entry).day}-{time.date(trip.exit).day}"
      "{trip.plate} {trip.lot} {days} {trip.reports.map(it => it.id).join(" ")}"
    })
    .join(", ")
}

test "a mistaken check makes a trip free, and is listed until it's withdrawn" {
  with_airport(() => {
    set_terms("2027-01", rent_free(0))
    _ = saw("entry", "A1", 1)
    _ = saw("exit", "A1", 11)
    mistake = saw("absent", "A1", 9)
    expect operator().get("/airlines/kite/disputed-trips/2027-02").body.replace(mistake, "ID")
      == `{"trips":[{"plate":"A1","lot":"north",`
        + `"entry":"2027-02-01T08:00:00.000Z","exit":"2027-02-11T08:00:00.000Z",`
        + `"reports":[{"id":"ID","at":"2027-02-09T08:00:00.000Z","lot":"north","seen":"absent"}]}]}`
    expect february() == "ready, 1 disputed"
    free = issue_bill("2027-02")
    expect free.status() == 201 and free.int_at("due_cents") == 0

    withdraw_report("A1", mistake)
    expect disputed_trips() == "" and february() == "outdated, 0 disputed"
    revised = issue_bill("2027-02")
    expect revised.int_at("revision") == 2 and revised.int_at("due_cents") == 24_000
  })
}

test "checks that agree with a trip don't dispute it" {
  with_airport(() => {
    set_terms("2027-01", rent_free(0))
    _ = saw("entry", "C1", 1)
    _ = saw("absent", "C1", 2, lot: "field")
    stray = saw("entry", "C1", 3, lot: "field")
    _ = saw("present", "C1", 4)
    _ = saw("exit", "C1", 5)
    expect disputed_trips() == "C1 north 1-5 {stray}" and total_cents("2027-02") == 2_400
  })
}

test "a check between two entries, or just as the car leaves, disputes nothing" {
  with_airport(() => {
    set_terms("2027-01", rent_free(0))
    for (seen, day) in [("entry", 1), ("absent", 3), ("entry", 5), ("exit", 7), ("absent", 7)] {
      _ = saw(seen, "D1", day)
    }

    expect disputed_trips() == "" and total_cents("2027-02") == 4_800
  })
}

test "an entry to another lot at the very same moment disputes a trip" {
  with_airport(() => {
    set_terms("2027-01", rent_free(0))
    stray = saw("entry", "E1", 1)
    _ = saw("entry", "E1", 1, lot: "field")
    _ = saw("exit", "E1", 4, lot: "field")
    expect disputed_trips() == "E1 field 1-4 {stray}" and total_cents("2027-02") == 0
    withdraw_report("E1", stray)
    expect disputed_trips() == "" and total_cents("2027-02") == 3_600
  })
}

test "a trip is listed once in each of its months, with all of its reports" {
  with_airport(() => {
    set_terms("2027-01", rent_free(0))
    _ = report("entry", "F1", "01-28T08:00")
    checks = [saw("absent", "F1", 1), saw("absent", "F1", 2)]
    _ = saw("exit", "F1", 3)
    for month in ["2027-01", "2027-02"] {
      expect disputed_trips(month) == "F1 north 28-3 {checks.join(" ")}"
    }

    expect disputed_trips("2027-03") == ""
  })
}

test "trips that tie go by plate and lot, and reports by lot and kind" {
  with_airport(() => {
    set_terms("2027-01", rent_free(0))
    north_entry = saw("entry", "B", 1)
    field_entry = saw("entry", "B", 1, lot: "field")
    for lot in ["north", "field"] { _ = saw("exit", "B", 3, lot: lot) }
    _ = saw("entry", "A", 1)
    _ = saw("exit", "A", 4)
    absent = saw("absent", "A", 2)
    in_field = ["present", "exit", "entry"].map(seen => saw(seen, "A", 2, lot: "field"))
    expect disputed_trips()
      == "A north 1-4 {in_field.reversed().join(" ")} {absent}, "
        + "B field 1-3 {north_entry}, B north 1-3 {field_entry}"
  })
}

test "the list has the same callers and failures as the statement" {
  with_airport(() => {
    set_terms("2027-01", rent_free(0))
    add_airline("lark")
    manager = key_for("manager", "kite")
    for (caller, airline, month, status) in [
      (copy manager, "kite", "2027-02", 200),
      (copy manager, "kite", "2026-12", 409),
      (copy manager, "kite", "2027-04", 422),
      (copy manager, "kite", "2027-13", 404),
      (operator(), "lark", "2027-04", 422),
      (operator(), "wren", "2027-02", 404),
      (key_for("manager", "lark"), "kite", "2027-02", 403),
      (key_for("attendant", "north"), "kite", "2027-02", 403),
      (scenarios.anonymous(), "kite", "2027-02", 401),
    ] {
      reply = caller.get("/airlines/{airline}/disputed-trips/{month}")
      statement = caller.get("/airlines/{airline}/statements/{month}")
      expect reply.status() == status and statement.status() == status
      if status != 200 { expect reply.body == statement.body }
    }
  })
}

data Missed is Json { missed_at: Text = "never" }
data AllMissed is Json { trips: List<Missed> }

// When the sweeps missed each of the month's disputed trips.
fn missed_in(month: Str = "2027-02") -> List<Text> {
  json.decode<AllMissed>(operator().get("/airlines/kite/disputed-trips/{month}").body).trips
    .map(it => it.missed_at)
}

fn sweep_while_a1_is_away() {
  for day in 2..=28 {
    _ = swept(day, if day is 2 | 3 | 27 | 28 { ["A1"] } else { [] })
  }
}

test "sweeps that miss a car for weeks dispute its trip, and a check then cuts its charge" {
  are_sweeps_first = each(true, false)
  with_airport(() => {
    set_terms("2027-01", rent_free(0))
    if are_sweeps_first { sweep_while_a1_is_away() }
    _ = saw("entry", "A1", 1)
    _ = saw("exit", "A1", 28)
    if not are_sweeps_first { sweep_while_a1_is_away() }

    for _ in 0..2 {
      car = operator().get("/airlines/kite/cars/A1")
      expect car.int_at("stays.size") == 1 and car.json_at("stays.0.flags") == "[]"
      expect february() == "ready, 1 disputed" and total_cents("2027-02") == 64_800
      expect operator().get("/airlines/kite/disputed-trips/2027-02").body
        == `{"trips":[{"plate":"A1","lot":"north",`
          + `"entry":"2027-02-01T08:00:00.000Z","exit":"2027-02-28T08:00:00.000Z",`
          + `"reports":[],"missed_at":"2027-02-04T02:00:00.000Z"}]}`
      kill()
      start([])
    }

    check = report("absent", "A1", "02-04T02:00").text_at("id")
    expect total_cents("2027-02") == 7_200 and disputed_trips() == "A1 north 1-28 {check}"
    expect missed_in() == ["2027-02-04T02:00:00.000Z"]
  })
}

test "late and withdrawn sweeps dispute a trip and clear it, and its bill stands" {
  with_airport(() => {
    set_terms("2027-01", rent_free(0))
    _ = saw("entry", "B1", 1)
    _ = saw("exit", "B1", 9)
    ids = List.filled_by(8, i => swept(i + 2, if i + 2 is 4 | 6 { [] } else { ["B1"] }))
    expect february() == "ready, 0 disputed"
      and issue_bill("2027-02").int_at("total_cents") == 19_200

    withdraw_sweep(ids[3])
    expect february() == "billed, 1 disputed" and missed_in() == ["2027-02-04T02:00:00.000Z"]
    _ = swept(6, ["B1"])
    expect february() == "billed, 0 disputed" and missed_in().is_empty()
    _ = sweep("02-04T03:00", [])
    expect february() == "billed, 1 disputed" and missed_in() == ["2027-02-04T02:00:00.000Z"]
    _ = sweep("02-04T02:30", ["B1"])
    expect february() == "billed, 0 disputed" and missed_in().is_empty()
  })
}

test "sweeps at a trip's ends, in another lot or in parts don't make two that miss it" {
  with_airport(() => {
    set_terms("2027-01", rent_free(0))
    _ = saw("entry", "C1", 1)
    _ = saw("exit", "C1", 3)
    for at in ["02-01T08:00", "02-02T02:00", "02-03T08:00"] { _ = sweep(at, []) }
    _ = swept(2, ["ZZ9"])
    for at in ["02-02T09:00", "02-02T10:00"] { _ = sweep(at, [], "field") }
    expect february() == "ready, 0 disputed" and disputed_trips() == ""

    check = saw("absent", "C1", 2)
    expect disputed_trips() == "C1 north 1-3 {check}" and missed_in() == ["never"]
  })
}

test "a trip that sweeps dispute is listed and counted in each of its months" {
  with_airport(() => {
    set_terms("2027-01", rent_free(0))
    _ = report("entry", "D1", "01-20T08:00")
    _ = saw("exit", "D1", 2)
    for at in ["01-21T02:00", "01-22T02:00"] { _ = sweep(at, []) }
    months = operator().get("/airlines/kite/bills")
    for back, month in ["2027-02", "2027-01"] {
      expect missed_in(month) == ["2027-01-21T02:00:00.000Z"]
      expect months.int_at("months.{back + 1}.disputed_trips") == 1
    }
  })
}

test "a late exit and a late entry settle a trip that sweeps dispute, and its bill is revised" {
  with_airport(() => {
    set_terms("2026-03", rent_free(0))
    _ = saw("entry", "A1", 1)
    _ = saw("exit", "A1", 28)
    sweep_while_a1_is_away()
    expect issue_bill("2027-02").int_at("total_cents") == 64_800

    _ = saw("exit", "A1", 3)
    first_stay = "north {on(1)} {on(3)} exited []"
    expect february() == "outdated, 0 disputed" and total_cents("2027-02") == 7_800
    expect stays_of("A1")
      == [first_stay, "north {on(27, "02:00")} {on(28)} exited [no_entry,swept]"]

    _ = saw("entry", "A1", 26)
    expect issue_bill("2027-02").status() == 201
    across_a_restart(() => {
      expect stays_of("A1") == [first_stay, "north {on(26)} {on(28)} exited []"]
      revised = operator().get("/airlines/kite/bills/2027-02")
      expect revised.int_at("bill.revision") == 2 and revised.int_at("bill.total_cents") == 9_600
      expect revised.int_at("bill.due_cents") == -55_200
    })
  })
}

fn check_b1_was_missed(date: Int) {
  expect missed_in() == ["2027-{on(date, "02:00")}:00.000Z"]
  expect february() == "ready, 1 disputed" and total_cents("2027-02") == 21_600
}

test "a trip's missed_at moves to the next two sweeps that miss it, and back again" {
  with_airport(() => {
    set_terms("2026-03", rent_free(0))
    _ = saw("entry", "B1", 1)
    _ = saw("exit", "B1", 10)
    for date in 2..=10 {
      _ = swept(date, if date is 3 | 4 | 7 | 8 { [] } else { ["B1"] })
    }

    check_b1_was_missed(3)
    part = swept(4, ["B1"])
    check_b1_was_missed(7)
    withdraw_sweep(part)
    across_a_restart(() => check_b1_was_missed(3))
  })
}
