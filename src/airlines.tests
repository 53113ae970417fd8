import server/scenarios { kill, start }
import ./scene {
  across_a_restart, add_airline, issue_bill, key_for, operator, rented, total_cents, with_server,
}

with scenarios

const terms =
  `{"spaces":2,"rent_cents_per_space":9,"near_cents_per_day":5,"remote_cents_per_day":3}`

test "an airline's contract lists its terms by month" {
  with_server(() => {
    expect operator().put("/airlines/kite/contract/2027-03", terms).status() == 404
    for status in [201, 409] {
      expect operator().post("/airlines", `{"airline":"kite","title":"Kite Air"}`).status()
        == status
    }

    expect operator().put("/airlines/kite/contract/2027-06", terms.replace("2", "7")).status()
      == 200
    expect operator().put("/airlines/kite/contract/2027-03", terms).status() == 200
    expect operator().put("/airlines/kite/contract/2027-04", terms.replace("2", "-1")).status()
      == 400

    shown = operator().get("/airlines/kite")
    expect shown.int_at("contract.size") == 2
    expect shown.text_at("contract.0.from_month") == "2027-03"
    expect shown.json_at("contract.0.terms") == terms
    expect shown.int_at("contract.1.terms.spaces") == 7
  })
}

test "once a month's terms are removed, those before them run on, and its bill is outdated" {
  with_server(() => {
    add_airline("lark")
    for (month, spaces) in [("2026-12", 10), ("2027-02", 99), ("2027-02", 10), ("2027-01", 20)] {
      scene.set_terms(month, rented(spaces), "lark")
    }

    bills = "/airlines/lark/bills"
    expect issue_bill("2027-02", "lark").int_at("total_cents") == 90_000
    first_bill = operator().get("{bills}/2027-02").body

    expect key_for("manager", "lark").delete("/airlines/lark/contract/2027-02").status() == 403
    expect operator().delete("/airlines/lark/contract/2027-02").status() == 204
    for _ in 0..2 {
      expect operator().get("/airlines/lark").int_at("contract.size") == 2
      expect operator().get(bills).text_at("months.1.status") == "outdated"
      kill()
      start([])
    }

    revised = issue_bill("2027-02", "lark")
    expect revised.int_at("revision") == 2 and revised.int_at("total_cents") == 180_000
    expect revised.int_at("due_cents") == 90_000
    expect operator().get("{bills}/2027-02?revision=1").body == first_bill

    for path in [
      "lark/contract/2027-02", "lark/contract/2026-11", "lark/contract/2027-13",
      "wren/contract/2027-01",
    ] {
      expect operator().delete("/airlines/{path}").status() == 404
    }

    refused = operator().delete("/airlines/lark/contract/2026-12")
    expect refused.status() == 409 and refused.text_at("error") == "first_terms"
  })
}

test "terms for a month before the contract began can be overwritten, but not removed" {
  with_server(() => {
    add_airline("lark")
    scene.set_terms("2027-01", rented(10), "lark")
    too_early = operator().get("/airlines/lark/statements/2026-12")
    expect too_early.status() == 409 and too_early.text_at("error") == "no_contract"

    scene.set_terms("2026-12", rented(5), "lark")
    expect total_cents("2026-12", "lark") == 45_000
    before = operator().get("/airlines/lark").body
    refused = operator().delete("/airlines/lark/contract/2026-12")
    expect refused.status() == 409 and refused.text_at("error") == "first_terms"
    expect operator().get("/airlines/lark").body == before

    scene.set_terms("2026-12", rented(0), "lark")
    across_a_restart(() => {
      expect total_cents("2026-12", "lark") == 0 and total_cents("2027-02", "lark") == 90_000
    })
  })
}
