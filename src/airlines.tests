import server/scenarios
import ./scene { operator, with_server }

with scenarios

const terms =
  `{"spaces":2,"rent_cents_per_space":9,"near_cents_per_day":5,"remote_cents_per_day":3}`

test "an airline's contract lists its terms by month" {
  with_server(() => {
    expect operator().put("/airlines/kite/contract/2027-03", terms).status() == 404
    for status in [201, 409] {
      expect operator().post("/airlines", `{"airline":"kite","title":"Kite Air"}`).status()
        == status
    }

    expect operator().put("/airlines/kite/contract/2027-06", terms.replace("2", "7")).status()
      == 200
    expect operator().put("/airlines/kite/contract/2027-03", terms).status() == 200
    expect operator().put("/airlines/kite/contract/2027-04", terms.replace("2", "-1")).status()
      == 400

    shown = operator().get("/airlines/kite")
    expect shown.int_at("contract.size") == 2
    expect shown.text_at("contract.0.from_month") == "2027-03"
    expect shown.json_at("contract.0.terms") == terms
    expect shown.int_at("contract.1.terms.spaces") == 7
  })
}
