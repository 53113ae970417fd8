import json
import server/scenarios { day, move_clock }
import ./scene { issue_bill, key_for, operator, rented, report, set_terms, with_airport }

with scenarios

fn doubts_in(lot: Str) -> Text {
  reply = operator().get("/lots/{lot}/doubtful-stays")
  List
    .filled_by(reply.int_at("stays.size"), i => {
      "{reply.text_at("stays.{i}.plate")} {reply.text_at("stays.{i}.doubt")}"
    })
    .join(", ")
}

test "a parked car is doubtful after a week, or once the month has turned" {
  with_airport(() => {
    _ = report("entry", "NEW", "03-01T00:00")
    _ = report("entry", "OLD", "02-28T23:59")
    _ = report("entry", "LEFT", "02-01T08:00")
    _ = report("exit", "LEFT", "02-02T08:00")
    expect doubts_in("north") == "OLD month_ended" and doubts_in("field") == ""
    move_clock(day * 6)
    expect doubts_in("north") == "OLD month_ended"
    move_clock(day)
    expect doubts_in("north") == "OLD month_ended, NEW long_unseen"
  })
}

test "a lot check settles a doubt either way, and a car that's gone frees its space" {
  with_airport(() => {
    set_terms("2027-02", rented(1))
    _ = report("entry", "GONE", "02-01T08:00")
    _ = report("entry", "HERE", "02-02T08:00")
    attendant = key_for("attendant", "north")
    for (plate, found) in [("GONE", "absent"), ("HERE", "present")] {
      check = json.object()
        .put("airline", "kite")
        .put("plate", plate)
        .put("found", found)
        .put("at", "2027-03-01T09:00:00Z")
        .finish()
      expect key_for("gate", "north").post("/lots/north/checks", check).status() == 403
      expect attendant.post("/lots/field/checks", check).status() == 403
      expect attendant.post("/lots/north/checks", check).status() == 201
    }

    expect attendant.get("/lots/north/doubtful-stays").int_at("stays.size") == 0
    expect operator().get("/airlines/kite/cars/GONE").text_at("stays.0.ending") == "found_gone"
    now = operator().get("/airlines/kite/occupancy")
    expect now.text_at("cars.0.plate") == "HERE" and now.int_at("overflow") == 0
  })
}

test "a doubt is settled by the plate that the attendant was shown" {
  with_airport(() => {
    set_terms("2027-02", rented(1))
    expect report("entry", "12 ㄱ ㅏ 3456", "02-01T08:00").status() == 201
    shown = operator().get("/lots/north/doubtful-stays").text_at("stays.0.plate")
    expect report("absent", shown, "03-01T08:00").status() == 201
    expect doubts_in("north") == "" and issue_bill("2027-02").status() == 201
  })
}
