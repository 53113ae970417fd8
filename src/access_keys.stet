// The routes by which the operator gives out keys and revokes them.
import codec
import error
import json { Json }
import server/auth
import server/http { Created, Request, Response }
import server/verbs { Verbs }
import ./access { Operator }
import ./state { AccessKey, database, Grant, Title }

pub fn add_routes(edit router: http.Router<Text>) {
  router.write("POST /keys", issue)
  router.read("GET /keys", list)
  router.write("DELETE /keys/:id", revoke)
}

data NewKey is Json { holder: Title, grant: Grant }
data KeyReply is Json { id: Text, holder: Text, grant: Grant }

fn issue(operator: Operator, request: Request, new: NewKey) -> Response {
  token = auth.new_token()
  database.write(request, operator, (state, tx) => {
    exists = match new.grant {
      :gate(lot) | :attendant(lot) => state.lots.has(lot)
      :manager(airline) => state.airlines.has(airline)
    }

    if not exists {
      fail error.bad_request("The grant names no known lot or airline.")
    }

    id = tx.new_id()
    state.keys.insert(id, AccessKey {
      hash: codec.hex(token.hash),
      holder: new.holder,
      grant: new.grant,
    })

    Created(KeyReply { id, holder: new.holder, grant: new.grant })
      .respond()
      .with_token("token", token)
  })
}

data KeysReply is Json { keys: List<KeyReply> }

fn list(_: Operator, request: Request) -> KeysReply {
  database.read(request, state => {
    keys = state.keys.all().to_list()
    KeysReply {
      keys: keys.map(((id, key)) => KeyReply { id, holder: key.holder, grant: key.grant }),
    }
  })
}

fn revoke(operator: Operator, request: Request, id: Str) -> Response {
  database.write(request, operator, (state, _) => {
    _ = error.found(state.keys.get(id))
    state.keys.remove(id)
    http.empty(204)
  })
}
