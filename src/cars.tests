import server/scenarios
import ./scene { operator, rented, report, set_terms, with_airport }

with scenarios

// Lists the parked cars in line, with a * on those that are covered.
fn line_at(at: Str) -> Text {
  reply = operator().get("/airlines/kite/occupancy?at=2027-{at}:00Z")
  List
    .filled_by(reply.int_at("cars.size"), i => {
      reply.text_at("cars.{i}.plate")
        + if reply.json_at("cars.{i}.is_covered") == "true" { "*" } else { "" }
    })
    .join(" ")
}

test "overflow cars move under cover as others leave, whichever lot they're in" {
  with_airport(() => {
    set_terms("2027-02", rented(1))
    _ = report("entry", "C", "02-01T08:00")
    _ = report("entry", "B", "02-02T08:00", lot: "field")
    _ = report("entry", "A", "02-03T08:00")
    _ = report("exit", "C", "02-04T08:00")
    expect line_at("02-01T07:59") == ""
    expect line_at("02-04T07:59") == "C* B A"
    expect line_at("02-04T08:00") == "B* A"

    now = operator().get("/airlines/kite/occupancy")
    expect now.int_at("covered") == 1 and now.int_at("overflow") == 1
  })
}

test "a late entry takes its place in the line" {
  with_airport(() => {
    set_terms("2027-02", rented(1))
    _ = report("entry", "B", "02-02T08:00")
    expect line_at("02-03T08:00") == "B*"
    _ = report("entry", "A", "02-01T08:00")
    expect line_at("02-03T08:00") == "A* B"
  })
}

test "when a contract shrinks, the last to arrive loses its cover" {
  with_airport(() => {
    set_terms("2027-01", rented(2))
    set_terms("2027-02", rented(1))
    _ = report("entry", "A", "01-20T08:00")
    _ = report("entry", "B", "01-21T08:00")
    _ = report("exit", "A", "03-01T08:00")
    expect line_at("01-31T23:59") == "A* B*"
    expect line_at("02-01T00:00") == "A* B"
  })
}

test "occupancy needs a contract, and a time that has come" {
  with_airport(() => {
    expect operator().get("/airlines/kite/occupancy").text_at("error") == "no_contract"
    set_terms("2027-03", rented(1))
    future = operator().get("/airlines/kite/occupancy?at=9999-12-31T23:59:59Z")
    expect future.text_at("error") == "in_the_future"
  })
}
