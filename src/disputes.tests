import json
import server/scenarios
import ./scene {
  add_airline, issue_bill, key_for, operator, report, set_no_spaces, total_cents, with_airport,
}

with scenarios

// Reports a sighting at 08:00 on a day of February, and returns its id.
fn saw(seen: Str, plate: Str, day: Int, lot: Str = "north") -> Text {
  report(seen, plate, "02-{day.zero_pad(2)}T08:00", lot).text_at("id")
}

fn withdraw(plate: Str, id: Str) {
  expect operator().delete("/airlines/kite/cars/{plate}/reports/{id}").status() == 204
}

// Each trip's plate, lot and days, and the ids of its reports.
fn listed(month: Str = "2027-02") -> Text {
  reply = operator().get("/airlines/kite/disputed-trips/{month}")
  json.decode<TripsReply>(reply.body).trips
    .map(trip => {
      days = "{time.date(trip.entry).day}-{time.date(trip.exit).day}"
      "{trip.plate} {trip.lot} {days} {trip.reports.map(it => it.id).join(" ")}"
    })
    .join(", ")
}

// February's status, and its count of disputed trips.
fn february() -> Text {
  reply = operator().get("/airlines/kite/bills?through=2027-02")
  "{reply.text_at("months.0.status")} {reply.int_at("months.0.disputed_trips")}"
}

test "a mistaken check makes a trip free, and is listed until it's withdrawn" {
  with_airport(() => {
    set_no_spaces()
    _ = saw("entry", "A1", 1)
    _ = saw("exit", "A1", 11)
    mistake = saw("absent", "A1", 9)
    expect operator().get("/airlines/kite/disputed-trips/2027-02").body.replace(mistake, "ID")
      == `{"trips":[{"plate":"A1","lot":"north",`
        + `"entry":"2027-02-01T08:00:00.000Z","exit":"2027-02-11T08:00:00.000Z",`
        + `"reports":[{"id":"ID","at":"2027-02-09T08:00:00.000Z","lot":"north","seen":"absent"}]}]}`
    expect february() == "ready 1"
    free = issue_bill("2027-02")
    expect free.status() == 201 and free.int_at("due_cents") == 0

    withdraw("A1", mistake)
    expect listed() == "" and february() == "outdated 0"
    revised = issue_bill("2027-02")
    expect revised.int_at("revision") == 2 and revised.int_at("due_cents") == 24_000
  })
}

test "checks that agree with a trip don't dispute it" {
  with_airport(() => {
    set_no_spaces()
    _ = saw("entry", "C1", 1)
    _ = saw("absent", "C1", 2, lot: "field")
    stray = saw("entry", "C1", 3, lot: "field")
    _ = saw("present", "C1", 4)
    _ = saw("exit", "C1", 5)
    expect listed() == "C1 north 1-5 {stray}" and total_cents("2027-02") == 2_400
  })
}

test "a check between two entries, or just as the car leaves, disputes nothing" {
  with_airport(() => {
    set_no_spaces()
    for (seen, day) in [("entry", 1), ("absent", 3), ("entry", 5), ("exit", 7), ("absent", 7)] {
      _ = saw(seen, "D1", day)
    }

    expect listed() == "" and total_cents("2027-02") == 4_800
  })
}

test "an entry to another lot at the very same moment disputes a trip" {
  with_airport(() => {
    set_no_spaces()
    stray = saw("entry", "E1", 1)
    _ = saw("entry", "E1", 1, lot: "field")
    _ = saw("exit", "E1", 4, lot: "field")
    expect listed() == "E1 field 1-4 {stray}" and total_cents("2027-02") == 0
    withdraw("E1", stray)
    expect listed() == "" and total_cents("2027-02") == 3_600
  })
}

test "a trip is listed once in each of its months, with all of its reports" {
  with_airport(() => {
    set_no_spaces()
    _ = report("entry", "F1", "01-28T08:00")
    checks = [saw("absent", "F1", 1), saw("absent", "F1", 2)]
    _ = saw("exit", "F1", 3)
    for month in ["2027-01", "2027-02"] {
      expect listed(month) == "F1 north 28-3 {checks.join(" ")}"
    }

    expect listed("2027-03") == ""
  })
}

test "trips that tie go by plate and lot, and reports by lot and kind" {
  with_airport(() => {
    set_no_spaces()
    north_entry = saw("entry", "B", 1)
    field_entry = saw("entry", "B", 1, lot: "field")
    for lot in ["north", "field"] { _ = saw("exit", "B", 3, lot) }
    _ = saw("entry", "A", 1)
    _ = saw("exit", "A", 4)
    absent = saw("absent", "A", 2)
    in_field = ["present", "exit", "entry"].map(seen => saw(seen, "A", 2, lot: "field"))
    expect listed()
      == "A north 1-4 {in_field.reversed().join(" ")} {absent}, "
        + "B field 1-3 {north_entry}, B north 1-3 {field_entry}"
  })
}

test "the list has the same callers and failures as the statement" {
  with_airport(() => {
    set_no_spaces()
    add_airline("lark")
    manager = key_for("manager", "kite")
    for (caller, airline, month, status) in [
      (copy manager, "kite", "2027-02", 200),
      (copy manager, "kite", "2026-12", 409),
      (copy manager, "kite", "2027-04", 422),
      (copy manager, "kite", "2027-13", 404),
      (operator(), "lark", "2027-04", 422),
      (operator(), "wren", "2027-02", 404),
      (key_for("manager", "lark"), "kite", "2027-02", 403),
      (key_for("attendant", "north"), "kite", "2027-02", 403),
      (scenarios.anonymous(), "kite", "2027-02", 401),
    ] {
      reply = caller.get("/airlines/{airline}/disputed-trips/{month}")
      statement = caller.get("/airlines/{airline}/statements/{month}")
      expect reply.status() == status and statement.status() == status
      if status != 200 { expect reply.body == statement.body }
    }
  })
}
