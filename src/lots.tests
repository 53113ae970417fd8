import server/scenarios { anonymous, kill, start }
import ./scene { operator, with_server }

with scenarios

test "a lot survives a crash, and its name can't be used again" {
  with_server(() => {
    expect operator().post("/lots", `{"lot":"north","zone":"near"}`).status() == 201
    kill()
    start([])
    expect operator().post("/lots", `{"lot":"north","zone":"remote"}`).status() == 409
  })
}

test "a lot needs the operator, a plain name and a zone" {
  with_server(() => {
    expect anonymous().post("/lots", `{"lot":"north","zone":"near"}`).status() == 401
    expect operator().post("/lots", `{"lot":"North Lot","zone":"near"}`).status() == 400
    expect operator().post("/lots", `{"lot":"north","zone":"far"}`).status() == 400
  })
}
