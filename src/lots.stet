// The routes for the airport's lots.
import error
import json { Json }
import server/http { Created, Request, Response }
import server/verbs { Verbs }
import ./access { Operator }
import ./contract { Zone }
import ./names { Name }
import ./state { database, Lot }

pub fn add_routes(edit router: http.Router<Text>) { router.write("POST /lots", add) }

data NamedLot is Json { lot: Name, zone: Zone }

fn add(operator: Operator, request: Request, new: NamedLot) -> Response {
  database.write(request, operator, (state, _) => {
    if state.lots.has(new.lot) { fail error.conflict("A lot has that name.", code: "taken") }
    state.lots.insert(new.lot, Lot { zone: new.zone })
    Created(new).respond()
  })
}
