// The routes for the airport's lots.
import error
import json { Json }
import server/http { Created, Request, Response }
import server/verbs { Verbs }
import ./access { Attendant, Operator }
import ./cars { StayReply }
import ./contract { Zone }
import ./doubts { Doubt, doubt_about }
import ./names { Name }
import ./state { database, Lot }

pub fn add_routes(edit router: http.Router<Text>) {
  router.write("POST /lots", add)
  router.read("GET /lots/:lot/doubtful-stays", list_doubtful)
}

data NamedLot is Json { lot: Name, zone: Zone }

fn add(operator: Operator, request: Request, new: NamedLot) -> Response {
  database.write(request, operator, (state, _) => {
    if state.lots.has(new.lot) { fail error.conflict("A lot has that name.", code: "taken") }
    state.lots.insert(new.lot, Lot { zone: new.zone })
    Created(new).respond()
  })
}

data DoubtfulStay is Json { airline: Text, plate: Text, doubt: Doubt, stay: StayReply }
data DoubtfulStays is Json { stays: List<DoubtfulStay> }

// The cars for an attendant to look for, starting with the one that's been unseen longest.
fn list_doubtful(attendant: Attendant, request: Request) -> DoubtfulStays {
  now = Clock.now()
  lot = attendant.lot
  database.read(request, state => {
    stays = state.parking.parked_in(lot).filter_map(((airline, plate, stay)) => {
      DoubtfulStay { airline, plate, doubt: try doubt_about(stay, now), stay: StayReply.of(stay) }
    })

    DoubtfulStays { stays: stays.sorted_by(it => it.stay.last_seen) }
  })
}
