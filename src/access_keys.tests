import server/scenarios { as_user }
import ./scene { add_airline, key_for, operator, with_server }

with scenarios

test "a manager's key reads one airline, and changes nothing" {
  with_server(() => {
    for name in ["kite", "lark"] { add_airline(name) }
    manager = key_for("manager", "kite")
    expect manager.get("/airlines/kite").status() == 200
    for path in ["/airlines/lark", "/airlines/nobody", "/airlines/Not%20a%20name", "/keys"] {
      expect manager.get(path).status() == 403
    }

    expect manager.post("/keys", `{"holder":"me","grant":{"manager":"lark"}}`).status() == 403
    expect operator().get("/airlines/nobody").status() == 404
  })
}

test "a key's token is shown once, and works until it's revoked" {
  with_server(() => {
    request = `{"holder":"Ann","grant":{"manager":"kite"}}`
    expect operator().post("/keys", request).status() == 400
    add_airline("kite")
    issued = operator().post("/keys", request)
    ann = as_user("ann").with_login(issued)
    expect ann.get("/airlines/kite").status() == 200

    listed = operator().get("/keys")
    expect listed.text_at("keys.0.holder") == "Ann" and not listed.contains(issued.text_at("token"))
    expect operator().delete("/keys/{issued.text_at("id")}").status() == 204
    expect ann.get("/airlines/kite").status() == 401
  })
}
