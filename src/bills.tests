import server/scenarios
import ./scene {
  issue_bill, key_for, operator, rented, report, set_terms, with_airport, withdraw_report,
}

with scenarios

fn park(plate: Str, entry: Str, exit: Str, lot: Str = "north") {
  expect report("entry", plate, entry, lot).status() == 201
  expect report("exit", plate, exit, lot).status() == 201
}

test "a statement explains each car's minutes, at the rate for its lot" {
  with_airport(() => {
    set_terms("2027-02", rented(1))
    park("A", "02-01T08:00", "02-01T10:00")
    park("B", "02-01T08:30", "02-01T12:00", lot: "field")
    park("C", "02-01T09:00", "02-01T11:00")
    park("C", "02-05T09:00", "02-05T09:45")

    shown = operator().get("/airlines/kite/statements/2027-02")
    expect shown.int_at("cars.0.covered_minutes") == 120 and shown.int_at("cars.0.cents") == 0
    expect shown.json_at("cars.1.stays.0.overflow")
      == `{"start":"2027-02-01T08:30:00.000Z","end":"2027-02-01T10:00:00.000Z","minutes":90}`
    expect shown.int_at("cars.1.stays.0.covered.minutes") == 120
    expect shown.int_at("cars.1.stays.0.cents_per_day") == 1_440
      and shown.int_at("cars.1.cents") == 90
    expect shown.int_at("cars.2.overflow_minutes") == 120
      and shown.int_at("cars.2.covered_minutes") == 45
    expect shown.int_at("cars.2.cents") == 240
    expect shown.int_at("overflow_cents") == 330 and shown.int_at("total_cents") == 9_330
  })
}

test "a stay is shared among its months, and this month's runs until now" {
  with_airport(() => {
    set_terms("2027-01", rented(0))
    _ = report("entry", "A", "01-31T23:00")
    for (month, minutes) in [("01", 60), ("02", 28 * 1440), ("03", 9 * 60)] {
      shown = operator().get("/airlines/kite/statements/2027-{month}")
      expect shown.int_at("cars.0.overflow_minutes") == minutes
      expect shown.json_at("cars.0.stays.0.stay.flags") == `["no_exit"]`
    }

    expect operator().get("/airlines/kite/statements/2026-12").text_at("error") == "no_contract"
    expect operator().get("/airlines/kite/statements/2027-04").text_at("error") == "in_the_future"
  })
}

test "a bill waits for its month to end, and for each doubtful stay to be settled" {
  with_airport(() => {
    set_terms("2027-02", rented(0))
    _ = report("entry", "GONE", "02-01T08:00")
    _ = report("present", "GONE", "02-01T09:00")
    _ = report("entry", "HERE", "02-28T23:00")
    _ = report("present", "HERE", "02-28T23:59")
    _ = report("entry", "MARCH", "03-01T00:00")
    expect issue_bill("2027-03").text_at("error") == "month_not_over"
    expect issue_bill("2027-02").text_at("error") == "doubtful_stays"
    _ = report("absent", "GONE", "03-01T08:00")
    expect issue_bill("2027-02").text_at("error") == "doubtful_stays"
    expect operator().get("/airlines/kite/bills/2027-02").status() == 404

    _ = report("present", "HERE", "03-01T00:00")
    expect issue_bill("2027-02").int_at("due_cents") == 240
    shown = key_for("manager", "kite").get("/airlines/kite/bills/2027-02")
    expect shown.int_at("statement.cars.size") == 2
    for car in 0..2 {
      expect shown.int_at("statement.cars.{car}.overflow_minutes") == 60
      expect shown.json_at("statement.cars.{car}.stays.0.stay.flags") == `["no_exit"]`
    }

    // Leaving in March changes nothing about February.
    _ = report("exit", "HERE", "03-01T08:00")
    again = issue_bill("2027-02")
    expect again.status() == 200 and again.int_at("revision") == 1
  })
}

test "late news leaves a bill as it was, and the next revision is for the difference" {
  with_airport(() => {
    set_terms("2027-02", rented(1))
    park("B", "02-01T09:00", "02-01T11:00")
    expect issue_bill("2027-02").int_at("due_cents") == 9_000
    first = operator().get("/airlines/kite/bills/2027-02").body

    park("A", "02-01T08:00", "02-01T10:00")
    expect operator().get("/airlines/kite/bills/2027-02").body == first
    second = issue_bill("2027-02")
    expect second.status() == 201 and second.int_at("revision") == 2
    expect second.int_at("due_cents") == 120 and second.int_at("total_cents") == 9_120

    _ = report("exit", "A", "02-01T09:10")
    expect issue_bill("2027-02").int_at("due_cents") == -100
    expect operator().get("/airlines/kite/bills/2027-02").int_at("bill.total_cents") == 9_020
    expect operator().get("/airlines/kite/bills/2027-02?revision=1").body == first
  })
}

test "late news that only reorders the line needs no revision" {
  with_airport(() => {
    set_terms("2027-01", rented(2))
    park("A", "01-15T08:00", "02-02T08:00")
    _ = report("present", "B", "01-20T08:00")
    _ = report("exit", "B", "02-03T08:00")
    expect issue_bill("2027-02").status() == 201

    _ = report("entry", "B", "01-10T08:00")
    expect statuses("?through=2027-02") == "billed ready"
    expect issue_bill("2027-02").status() == 200
  })
}

test "a stay that turns out to have been in another zone needs a revision" {
  with_airport(() => {
    set_terms("2027-02", rented(0))
    mistakes = [report("entry", "A", "02-01T08:00"), report("exit", "A", "02-01T09:00")]
    expect issue_bill("2027-02").int_at("due_cents") == 120
    for mistake in mistakes { withdraw_report("A", mistake.text_at("id")) }

    park("A", "02-01T08:00", "02-01T09:00", lot: "field")
    expect issue_bill("2027-02").int_at("due_cents") == -60
  })
}

fn statuses(query: Str = "") -> Text {
  listed = operator().get("/airlines/kite/bills{query}")
  List.filled_by(listed.int_at("months.size"), i => listed.text_at("months.{i}.status")).join(" ")
}

test "the list of months says which need a check, a bill or a revision" {
  with_airport(() => {
    expect statuses() == ""
    set_terms("2027-01", rented(0))
    _ = report("entry", "A", "01-31T23:00")
    expect statuses() == "month_not_over doubtful_stays doubtful_stays"
    _ = report("present", "A", "02-01T01:00")
    expect statuses() == "month_not_over doubtful_stays ready"
    _ = issue_bill("2027-01")
    expect statuses("?through=2027-01") == "billed"

    set_terms("2027-01", rented(1))
    expect statuses("?through=9999-12") == "month_not_over doubtful_stays outdated"
    listed = operator().get("/airlines/kite/bills")
    expect listed.int_at("months.2.billed_cents") == 120
      and listed.int_at("months.2.total_cents") == 9_000

    set_terms("0000-01", rented(1))
    expect operator().get("/airlines/kite/bills").int_at("months.size") == 12
    expect statuses("?through=0000-02") == "ready ready"
  })
}
