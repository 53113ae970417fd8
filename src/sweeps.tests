import json
import server/scenarios { day, kill, move_clock, start }
import ./scene { key_for, operator, sweep, with_airport }

with scenarios

fn body_with(plates: [Text]) -> Text {
  json.object().put("at", "2027-02-01T08:00:00Z").put("plates", plates).finish()
}

fn plates_of_16(count: Int) -> List<Text> { List.filled_by(count, i => "PLATE{i.zero_pad(11)}") }

test "a sweep needs the lot's attendant, good plates and a likely time" {
  with_airport(() => {
    attendant = key_for("attendant", "north")
    for bad in [
      body_with(["A1", "$$"]),
      body_with(plates_of_16(2_001)),
      `{"plates":["A1"]}`,
      `{"at":"2027-02-01T08:00:00Z"}`,
    ] {
      refused = attendant.post("/lots/north/sweeps", bad)
      expect refused.status() == 400 and refused.text_at("error") == "bad_request"
    }

    for (at, code) in [("2027-03-01T10", "in_the_future"), ("2026-02-01T08", "too_old")] {
      refused = attendant.post("/lots/north/sweeps", body_with([]).replace("2027-02-01T08", at))
      expect refused.status() == 422 and refused.text_at("error") == code
    }

    for (role, place) in [("gate", "north"), ("attendant", "field"), ("manager", "kite")] {
      outsider = key_for(role, place)
      expect outsider.post("/lots/north/sweeps", body_with([])).status() == 403
    }

    expect operator().post("/lots/nowhere/sweeps", body_with([])).status() == 404
    largest = attendant.post("/lots/north/sweeps", body_with(plates_of_16(2_000)))
    expect largest.status() == 201
    expect attendant.delete("/lots/north/sweeps/{largest.text_at("id")}").status() == 403
  })
}

test "a sweep has room for 2,000 of the longest plates, and a plate that's repeated counts once" {
  with_airport(() => {
    plates = List.filled_by(2_000, i => "{"𠀀".repeat(12)}{i.zero_pad(4)}")
    escaped = body_with(plates + [plates[0]]).replace("𠀀", `\ud840\udc00`)
    expect operator().post("/lots/north/sweeps", escaped).status() == 201
  })
}

test "the same lot, time and set of plates is a repeat, however late, and even if withdrawn" {
  with_airport(() => {
    id = sweep("02-01T08:00", ["A1", "B2"]).text_at("id")
    expect sweep("02-01T08:00", ["A1"]).status() == 201
    expect sweep("02-01T08:01", ["A1", "B2"]).status() == 201
    expect sweep("02-01T08:00", ["A1", "B2"], "field").status() == 201

    for path in ["/lots/field/sweeps/{id}", "/lots/nowhere/sweeps/{id}", "/lots/north/sweeps/1"] {
      expect operator().delete(path).status() == 404
    }

    for delay in [0s, day * 400] {
      move_clock(delay)
      again = sweep("02-01T08:00", ["b-2", "A1", "a 1"])
      expect again.status() == 200 and again.text_at("id") == id
      expect operator().delete("/lots/north/sweeps/{id}").status() == 204
      kill()
      start([])
    }
  })
}
