import json { Json }
import random
import server/scenarios { day, kill, move_clock, start }
import ./scene {
  across_a_restart, add_airline, february, issue_bill, key_for, on, operator, rent_free, report,
  saw, set_terms, stays_of, sweep, swept, total_cents, with_airport, withdraw_sweep,
}

with scenarios

fn body_with(plates: [Text]) -> Text {
  json.object().put("at", "2027-02-01T08:00:00Z").put("plates", plates).finish()
}

fn plates_of_16(count: Int) -> List<Text> { List.filled_by(count, i => "PLATE{i.zero_pad(11)}") }

data Listed is Json { id: Text, at: Moment, plates: Int, unmatched: List<Text> }
data Listing is Json { sweeps: List<Listed> }

fn listed_in(lot: Str, month: Str = "2027-02") -> List<Listed> {
  json.decode_strict<Listing>(operator().get("/lots/{lot}/sweeps?month={month}").body).sweeps
}

// The unmatched plates of each of February's sweeps.
fn unmatched_in(lot: Str) -> List<Text> { listed_in(lot).map(it => it.unmatched.join(" ")) }

test "a sweep needs the lot's attendant, good plates and a likely time" {
  with_airport(() => {
    attendant = key_for("attendant", "north")
    for bad in [
      body_with(["A1", "$$"]),
      body_with(plates_of_16(2_001)),
      `{"plates":["A1"]}`,
      `{"at":"2027-02-01T08:00:00Z"}`,
    ] {
      refused = attendant.post("/lots/north/sweeps", bad)
      expect refused.status() == 400 and refused.text_at("error") == "bad_request"
    }

    for (at, code) in [("2027-03-01T10", "in_the_future"), ("2026-02-01T08", "too_old")] {
      refused = attendant.post("/lots/north/sweeps", body_with([]).replace("2027-02-01T08", at))
      expect refused.status() == 422 and refused.text_at("error") == code
    }

    for (role, place) in [("gate", "north"), ("attendant", "field"), ("manager", "kite")] {
      outsider = key_for(role, place)
      expect outsider.post("/lots/north/sweeps", body_with([])).status() == 403
      expect outsider.get("/lots/north/sweeps?month=2027-02").status() == 403
    }

    expect operator().post("/lots/nowhere/sweeps", body_with([])).status() == 404
    largest = attendant.post("/lots/north/sweeps", body_with(plates_of_16(2_000)))
    expect largest.status() == 201
    expect attendant.delete("/lots/north/sweeps/{largest.text_at("id")}").status() == 403
    listed = attendant.get("/lots/north/sweeps?month=2027-02")
    expect listed.int_at("sweeps.size") == 1 and listed.int_at("sweeps.0.plates") == 2_000
    expect listed.text_at("sweeps.0.id") == largest.text_at("id")
  })
}

test "a month's list has the lot's standing sweeps in it, by time and then arrival" {
  with_airport(() => {
    ids = [
      sweep("02-28T23:59", ["Z"]).text_at("id"),
      sweep("02-01T00:00", ["Z", "b", "1"]).text_at("id"),
      sweep("02-28T23:59", ["A"]).text_at("id"),
    ]

    for at in ["01-31T23:59", "03-01T00:00"] { _ = sweep(at, []) }
    _ = sweep("02-10T08:00", [], "field")
    _ = operator().delete("/lots/north/sweeps/{sweep("02-10T08:00", []).text_at("id")}")
    expect listed_in("north").map(it => it.id) == [ids[1], ids[0], ids[2]]
    expect unmatched_in("north") == ["1 B Z", "Z", "A"]

    for month in ["0000-01", "2027-04", "9999-12"] { expect listed_in("north", month).is_empty() }
    for query in ["", "?month=", "?month=2027-13", "?month=2027-02-01"] {
      expect operator().get("/lots/north/sweeps{query}").status() == 400
    }

    expect operator().get("/lots/nowhere/sweeps?month=2027-02").status() == 404
  })
}

data Page is Json { sweeps: List<Listed>, next: Text? }
data Sent { id: Text, at: Text, is_withdrawn: Bool }

// `query` is added to the one for February's list.
fn check_page(query: Str, remaining: [Sent]) {
  reply = operator().get("/lots/north/sweeps?month=2027-02{query}")
  page = json.decode_strict<Page>(reply.body)
  ids = remaining.filter(it => it.at.starts_with("02") and not it.is_withdrawn).map(it => it.id)
  expect page.sweeps.map(it => it.id) == ids.first_items(200)
  expect page.next == if ids.size > 200 { some(ids[199]) } else { none }
  expect reply.body.contains(`"next"`) == (ids.size > 200)
}

test "a reply has the month's next 200 sweeps at most, after whichever sweep of the lot" (
  seed: u32,
) {
  set_time_limit(240s)
  with_airport(() => {
    var rng = random.new(seed), sent = List<Sent>(), standing = 0
    wanted = [3, 200, 201, 205][rng.below(4)]
    while standing < wanted {
      at = [
        "01-31T23:59", "02-01T00:00", "02-09T02:00", "02-09T02:00", "02-28T23:59", "03-01T00:00",
      ][rng.below(6)]
      id = sweep(at, ["CAR{sent.size}"]).text_at("id")
      is_withdrawn = rng.below(10) == 0
      if is_withdrawn { _ = operator().delete("/lots/north/sweeps/{id}") }
      if at.starts_with("02") and not is_withdrawn { standing += 1 }
      sent.push(Sent { id, at, is_withdrawn })
    }

    sent.sort_by(it => it.at[..])
    check_page("", sent)
    for last in List.filled_by(12, _ => rng.below(sent.size)) + [0, sent.size - 1] {
      check_page("&after={sent[last].id}", sent[last + 1..])
    }
  })
}

test "a list can't go on from a sweep that its lot doesn't have" {
  with_airport(() => {
    _ = sweep("02-02T08:00", [])
    for id in [sweep("02-01T08:00", [], "field").text_at("id"), "1"] {
      expect operator().get("/lots/north/sweeps?month=2027-02&after={id}").status() == 404
    }
  })
}

test "a sweep has room for 2,000 of the longest plates, and a plate that's repeated counts once" {
  with_airport(() => {
    plates = List.filled_by(2_000, i => "{"𠀀".repeat(12)}{i.zero_pad(4)}")
    escaped = body_with(plates + [plates[0]]).replace("𠀀", `\ud840\udc00`)
    expect operator().post("/lots/north/sweeps", escaped).status() == 201
  })
}

test "the same lot, time and set of plates is a repeat, however late, and even if withdrawn" {
  with_airport(() => {
    id = sweep("02-01T08:00", ["A1", "B2"]).text_at("id")
    expect sweep("02-01T08:00", ["A1"]).status() == 201
    expect sweep("02-01T08:01", ["A1", "B2"]).status() == 201
    expect sweep("02-01T08:00", ["A1", "B2"], "field").status() == 201

    for path in ["/lots/field/sweeps/{id}", "/lots/nowhere/sweeps/{id}", "/lots/north/sweeps/1"] {
      expect operator().delete(path).status() == 404
    }

    for delay in [0s, day * 400] {
      move_clock(delay)
      again = sweep("02-01T08:00", ["b-2", "A1", "a 1"])
      expect again.status() == 200 and again.text_at("id") == id
      withdraw_sweep(id)
      kill()
      start([])
    }
  })
}

// Sweeps north on each of days 2 to 7, and finds the plate on some of them.
fn sweep_a_week(plate: Str, listed_on: [Int]) {
  for date in 2..=7 {
    expect sweep(on(date), if listed_on.has(date) { [plate] } else { [] }).status() == 201
  }
}

test "sweeps fill in a missing exit, until the exit arrives" {
  with_airport(() => {
    set_terms("2027-01", rent_free(0))
    _ = report("entry", "A1", on(1))
    sweep_a_week("A1", [2, 4, 7])
    expect stays_of("A1") == ["north {on(1)} {on(4)} found_gone [no_exit,swept]"]
    expect february() == "ready, 0 disputed" and total_cents("2027-02") == 7_200
    expect unmatched_in("north") == ["", "", "", "", "", "A1"]

    _ = report("exit", "A1", on(8))
    expect stays_of("A1") == ["north {on(1)} {on(8)} exited []"]
    expect total_cents("2027-02") == 16_800
    expect february() == "ready, 1 disputed"  // by the sweeps of days 5 and 6
    expect unmatched_in("north") == ["", "", "", "", "", ""]
  })
}

test "sweeps make no stay by themselves, but fill in a missing entry" {
  with_airport(() => {
    set_terms("2027-01", rent_free(0))
    sweep_a_week("B1", [2, 5, 7])
    expect operator().get("/airlines/kite/cars/B1").status() == 404

    _ = report("exit", "B1", on(8))
    for _ in 0..2 {
      expect stays_of("B1") == ["north {on(5)} {on(8)} exited [no_entry,swept]"]
      expect total_cents("2027-02") == 7_200
      kill()
      start([])
    }
  })
}

test "a late sweep makes a billed month outdated, and so does withdrawing it" {
  with_airport(() => {
    set_terms("2027-01", rent_free(1))
    _ = report("entry", "C1", on(1))
    _ = report("absent", "C1", on(10))
    _ = report("entry", "C2", on(2), "field")
    _ = report("exit", "C2", on(8), "field")
    expect issue_bill("2027-02").int_at("due_cents") == 0
    first_bill = operator().get("/airlines/kite/bills/2027-02").body

    id = sweep(on(5), ["C1"]).text_at("id")
    expect february() == "outdated, 0 disputed"
    second = issue_bill("2027-02")
    expect second.int_at("revision") == 2 and second.int_at("due_cents") == 3_600
    second_bill = operator().get("/airlines/kite/bills/2027-02")
    expect second_bill.json_at("statement.cars.0.stays.0.stay.flags") == `["no_exit","swept"]`
    expect second_bill.int_at("statement.cars.1.overflow_minutes") == 3 * 1_440

    withdraw_sweep(id)
    third = issue_bill("2027-02")
    expect third.int_at("revision") == 3 and third.int_at("due_cents") == -3_600

    again = sweep(on(5), ["C1"])
    expect again.status() == 200
      and again.text_at("id") == id
      and february() == "billed, 0 disputed"
    expect operator().get("/airlines/kite/bills/2027-02?revision=1").body == first_bill
    expect operator().get("/airlines/kite/bills/2027-02?revision=2").body == second_bill.body
  })
}

test "two sweeps settle all of a month's doubts" {
  with_airport(() => {
    set_terms("2027-01", rent_free(1))
    for plate in ["D1", "D2"] { _ = report("entry", plate, on(1)) }
    _ = sweep("03-01T00:00", ["D1"])
    doubts = operator().get("/lots/north/doubtful-stays")
    expect doubts.int_at("stays.size") == 1 and doubts.text_at("stays.0.plate") == "D2"
    expect february() == "doubtful_stays, 0 disputed"

    _ = sweep("03-01T00:01", ["D1"])
    expect stays_of("D1") == ["north {on(1)} 03-01T00:01 still_parked [no_exit,swept]"]
    expect stays_of("D2") == ["north {on(1)} {on(1)} found_gone [no_exit]"]
    expect february() == "ready, 0 disputed" and total_cents("2027-02") == 0
  })
}

test "a car that's listed in two lots at once is in the one that it was in first" {
  with_airport(() => {
    set_terms("2027-01", rent_free(0))
    _ = report("entry", "E1", on(1))
    _ = report("exit", "E1", on(7), "field")
    for date in [3, 4, 5] { _ = sweep(on(date), ["E1"], "field") }
    for date in [2, 4] { _ = sweep(on(date), ["E1"]) }
    expect stays_of("E1") == [
      "north {on(1)} {on(4)} seen_again [no_exit,swept]",
      "field {on(5)} {on(7)} exited [no_entry,swept]",
    ]
    expect total_cents("2027-02") == 9_600
    expect unmatched_in("field") == ["E1", "E1", ""] and unmatched_in("north") == ["", ""]
  })
}

test "a check outweighs a sweep, and only the check disputes the trip" {
  with_airport(() => {
    set_terms("2027-01", rent_free(0))
    _ = report("entry", "F1", on(1))
    check = report("absent", "F1", on(9)).text_at("id")
    _ = report("exit", "F1", on(11))
    for date in [8, 9, 10] { _ = sweep(on(date), ["F1"]) }
    expect stays_of("F1") == [
      "north {on(1)} {on(8)} found_gone [no_exit,swept]",
      "north {on(10)} {on(11)} exited [no_entry,swept]",
    ]
    expect total_cents("2027-02") == 19_200
    expect operator().get("/airlines/kite/cars/F1").int_at("reports.size") == 3

    disputed = operator().get("/airlines/kite/disputed-trips/2027-02")
    expect disputed.int_at("trips.size") == 1 and disputed.int_at("trips.0.reports.size") == 1
    expect disputed.text_at("trips.0.reports.0.id") == check
  })
}

test "a sweep in parts counts for every airline, and shows a manager no other plate" {
  with_airport(() => {
    add_airline("lark")
    for (airline, plate) in [("kite", "G1"), ("lark", "H1")] {
      set_terms("2027-01", rent_free(0), airline)
      _ = report("entry", plate, on(1), airline: airline)
      _ = report("absent", plate, on(5), airline: airline)
    }

    parts = [sweep(on(3), ["ZZ9"]), sweep(on(3), ["g-1", "G1"]), sweep(on(3), ["H1"])]
    expect parts.all(it => it.status() == 201)
    for airline in ["kite", "lark"] { expect total_cents("2027-02", airline) == 4_800 }

    expect listed_in("north").map(it => (it.id, it.plates))
      == parts.map(it => (it.text_at("id"), 1))
    expect unmatched_in("north") == ["ZZ9", "", ""]
    again = sweep(on(3), ["G1"])
    expect again.status() == 200 and again.text_at("id") == parts[1].text_at("id")

    _ = issue_bill("2027-02")
    manager = key_for("manager", "kite")
    for path in [
      "", "/occupancy?at=2027-02-02T08:00:00Z", "/cars/G1", "/statements/2027-02", "/bills",
      "/bills/2027-02", "/disputed-trips/2027-02",
    ] {
      shown = manager.get("/airlines/kite{path}")
      expect shown.status() == 200
        and not shown.body.contains("H1")
        and not shown.body.contains("ZZ9")
    }

    for plate in ["H1", "ZZ9"] {
      expect manager.get("/airlines/kite/cars/{plate}").status() == 404
    }
  })
}

test "a car that two sweeps miss is gone until its next report, though later sweeps list it" {
  with_airport(() => {
    set_terms("2026-03", rent_free(0))
    _ = saw("entry", "C1", 1)
    for clock in ["02:00", "02:01"] { _ = sweep(on(2, clock), []) }
    for date in 3..=10 { _ = swept(date, ["C1"]) }
    expect stays_of("C1") == ["north {on(1)} {on(1)} found_gone [no_exit]"]
    expect operator().get("/lots/north/doubtful-stays").int_at("stays.size") == 0
    expect unmatched_in("north") == List<Text>.filled(2, "") + List<Text>.filled(8, "C1")
    expect february() == "ready, 0 disputed" and total_cents("2027-02") == 0

    _ = saw("exit", "C1", 10)
    across_a_restart(() => {
      expect stays_of("C1") == ["north {on(1)} {on(10)} exited []"]
      expect unmatched_in("north") == List<Text>.filled(10, "")
      expect february() == "ready, 1 disputed" and total_cents("2027-02") == 21_600
      disputed = operator().get("/airlines/kite/disputed-trips/2027-02")
      expect disputed.text_at("trips.0.missed_at") == "2027-02-02T02:00:00.000Z"
    })
  })
}

test "a plate under two airlines is billed to both, until the exit that was missed arrives" {
  with_airport(() => {
    add_airline("lark")
    for airline in ["kite", "lark"] { set_terms("2026-03", rent_free(0), airline) }
    _ = saw("entry", "D1", 1)
    _ = report("entry", "D1", on(3), airline: "lark")
    _ = report("exit", "D1", on(13), airline: "lark")
    for date in 2..=15 {
      _ = swept(date, if date is 2 | 4..=13 { ["D1"] } else { [] })
    }

    expect stays_of("D1") == ["north {on(1)} {on(13, "02:00")} found_gone [no_exit,swept]"]
    expect total_cents("2027-02") == 28_200 and total_cents("2027-02", "lark") == 24_000

    _ = saw("exit", "D1", 2)
    across_a_restart(() => {
      expect total_cents("2027-02") == 2_400 and total_cents("2027-02", "lark") == 24_000
    })
  })
}
