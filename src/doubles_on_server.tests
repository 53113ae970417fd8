// Tests of what the server shows and bills when a car is read twice. doubles.tests has those of the
// rule by itself.
import json { Json }
import server/scenarios { kill, start }
import ./model { DisputedTrip, ShownStay, Statement }
import ./scene {
  across_a_restart, february, issue_bill, operator, rent_free, report, saw, set_terms, stays_of,
  swept, total_cents, with_airport, withdraw_report,
}

with scenarios

// A `double_of` that's null is refused, since it has to be left out.
data ShownReport { id: Text, double_of: Text? }
ShownReport is Json { null_is_none = false }

data ShownCar is Json { stays: List<ShownStay>, reports: List<ShownReport> }

fn page_of(plate: Str) -> ShownCar {
  json.decode<ShownCar>(operator().get("/airlines/kite/cars/{plate}").body)
}

// The `double_of` of each of the car's reports, by time.
fn doubles_of(plate: Str) -> List<Text?> { page_of(plate).reports.map(it => it.double_of) }

// What each of the car's stays costs in February.
fn cents_of(plate: Str) -> List<Int> {
  json.decode<Statement>(operator().get("/airlines/kite/statements/2027-02").body).cars
    .filter(it => it.plate == plate)
    .flat_map(car => car.stays.map(it => it.cents))
}

test "a car that's read twice at both gates has one stay, even after a restart" {
  with_airport(() => {
    set_terms("2027-01", rent_free(0))
    ids = [
      saw("entry", "A1", 1),
      saw("entry", "A1", 1, "08:00:05"),
      saw("exit", "A1", 3),
      saw("exit", "A1", 3, "08:00:04"),
    ]

    expect Set.of(ids).size == 4
    for _ in 0..2 {
      again = report("entry", "A1", "02-01T08:00:05")
      expect again.status() == 200 and again.text_at("id") == ids[1]
      expect stays_of("A1") == ["north 02-01T08:00 02-03T08:00 exited []"]
      expect total_cents("2027-02") == 4_800
      expect page_of("A1").reports.map(it => it.id) == ids
      expect doubles_of("A1") == [none, ids[0], none, ids[2]]
      kill()
      start([])
    }
  })
}

test "a read 60 seconds later is a double, and one 61 seconds later isn't" {
  with_airport(() => {
    set_terms("2027-01", rent_free(0))
    for (plate, second_read) in [("B1", "08:01:00"), ("B2", "08:01:01")] {
      _ = saw("entry", plate, 1)
      _ = saw("entry", plate, 1, second_read)
      _ = saw("exit", plate, 2)
    }

    expect stays_of("B1") == ["north 02-01T08:00 02-02T08:00 exited []"]
      and cents_of("B1") == [2_400]
    expect stays_of("B2") == [
      "north 02-01T08:00 02-01T08:00 seen_again [no_exit]",
      "north 02-01T08:01:01 02-02T08:00 exited []",
    ]
    expect cents_of("B2") == [0, 2_398] and doubles_of("B2") == [none, none, none]
  })
}

// By rule 5 of NOTES.md, each order gives the same stays.
test "a double read has no double of its own, in whatever order the reads arrive" {
  clocks = ["08:00:00", "08:00:40", "08:01:20"]
  order = each([0, 1, 2], [0, 2, 1], [1, 0, 2], [1, 2, 0], [2, 0, 1], [2, 1, 0])
  with_airport(() => {
    set_terms("2027-01", rent_free(0))
    for which in order { _ = saw("entry", "C1", 1, clocks[which]) }
    _ = saw("exit", "C1", 2)
    expect stays_of("C1") == [
      "north 02-01T08:00 02-01T08:00 seen_again [no_exit]",
      "north 02-01T08:01:20 02-02T08:00 exited []",
    ]
    expect cents_of("C1") == [0, 2_398]
    expect doubles_of("C1") == [none, page_of("C1").reports[0].id, none, none]
  })
}

test "a quick return, an entry to another lot and a second lot check all count" {
  with_airport(() => {
    _ = saw("entry", "D1", 1)
    _ = saw("exit", "D1", 1, "08:00:20")
    _ = saw("entry", "D1", 1, "08:00:40")
    _ = saw("exit", "D1", 2)
    expect stays_of("D1") == [
      "north 02-01T08:00 02-01T08:00:20 exited []",
      "north 02-01T08:00:40 02-02T08:00 exited []",
    ]

    _ = saw("entry", "D2", 1)
    _ = saw("entry", "D2", 1, "08:00:30", "field")
    expect page_of("D2").stays.map(it => it.lot) == ["north", "field"]

    _ = saw("entry", "D3", 1)
    for clock in ["08:00:00", "08:00:30"] { _ = saw("present", "D3", 2, clock) }
    expect stays_of("D3") == ["north 02-01T08:00 02-02T08:00:30 still_parked [no_exit]"]
    for plate in ["D1", "D2", "D3"] { expect doubles_of(plate).all(it => it is none) }
  })
}

test "a late exit between two reads makes the second count, until it's withdrawn" {
  with_airport(() => {
    for clock in ["08:00:00", "08:00:40"] { _ = saw("entry", "D1", 1, clock) }
    between = saw("exit", "D1", 1, "08:00:20")
    expect stays_of("D1") == [
      "north 02-01T08:00 02-01T08:00:20 exited []",
      "north 02-01T08:00:40 02-01T08:00:40 still_parked [no_exit]",
    ]

    withdraw_report("D1", between)
    expect stays_of("D1") == ["north 02-01T08:00 02-01T08:00 still_parked [no_exit]"]
  })
}

test "a double read doesn't cost a car its space, and counts once the first read is withdrawn" {
  with_airport(() => {
    set_terms("2027-01", rent_free(1))
    first = saw("entry", "E1", 1)
    _ = saw("entry", "E2", 1, "08:00:10", "field")
    _ = saw("entry", "E1", 1, "08:00:20")
    _ = saw("exit", "E2", 2, lot: "field")
    _ = saw("exit", "E1", 3)
    expect cents_of("E1") == [0] and issue_bill("2027-02").int_at("due_cents") == 1_200

    withdraw_report("E1", first)
    expect doubles_of("E1") == [none, none, none]
    expect stays_of("E1") == ["north 02-01T08:00:20 02-03T08:00 exited []"]
    expect february() == "outdated, 0 disputed"
    expect total_cents("2027-02") == 2_400
    revised = issue_bill("2027-02")
    expect revised.int_at("revision") == 2 and revised.int_at("due_cents") == 1_200
  })
}

test "a double read that's withdrawn is no longer shown as one" {
  with_airport(() => {
    ids = ["08:00:00", "08:00:05", "08:00:09"].map(clock => saw("entry", "G1", 1, clock))
    expect doubles_of("G1") == [none, ids[0], ids[0]]
    withdraw_report("G1", ids[1])
    expect doubles_of("G1") == [none, none, ids[0]]
  })
}

data DisputedTrips is Json { trips: List<DisputedTrip> }

test "a double read neither begins a trip nor disputes one" {
  with_airport(() => {
    set_terms("2027-01", rent_free(0))
    for clock in ["08:00:00", "08:00:30"] { _ = saw("entry", "F1", 1, clock) }
    strays = ["08:00:00", "08:00:05"].map(clock => saw("entry", "F1", 3, clock, "field"))
    _ = saw("exit", "F1", 5)
    expect stays_of("F1").size == 3
    reply = operator().get("/airlines/kite/disputed-trips/2027-02")
    trips = json.decode<DisputedTrips>(reply.body).trips
    expect trips.map(it => "{it.entry}") == ["2027-02-01T08:00:00.000Z"]
    expect trips[0].reports.map(it => it.id) == [strays[0]]
  })
}

test "a sweep between two reads is in the trip only while the first read counts" {
  with_airport(() => {
    set_terms("2026-03", rent_free(0))
    first = saw("entry", "F1", 1, "01:59:40")
    _ = saw("entry", "F1", 1, "02:00:10")
    _ = saw("exit", "F1", 3, "02:00")
    for date in [1, 2] { _ = swept(date, []) }
    expect february() == "ready, 1 disputed" and total_cents("2027-02") == 4_801
    disputed = operator().get("/airlines/kite/disputed-trips/2027-02")
    expect disputed.text_at("trips.0.missed_at") == "2027-02-01T02:00:00.000Z"

    withdraw_report("F1", first)
    across_a_restart(() => {
      expect february() == "ready, 0 disputed" and total_cents("2027-02") == 4_800
    })
  })
}
