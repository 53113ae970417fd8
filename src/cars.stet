// The routes that show a manager the airline's cars.
import error
import json { Json }
import server/http { Request }
import server/verbs { Verbs }
import ./access { Manager }
import ./names { Plate }
import ./parking { Car }
import ./state { database }
import ./stays { Ending, Flag, Seen, Stay }

pub fn add_routes(edit router: http.Router<Text>) {
  router.read("GET /airlines/:airline/cars/:plate", show)
}

pub data StayReply is Json {
  lot: Text,
  began: Moment,
  last_seen: Moment,
  ending: Ending,
  flags: List<Flag>,
}

pub fn StayReply.of(stay: Stay) -> StayReply {
  Stay { lot, began, last_seen, ending, .. } = stay
  StayReply { lot, began, last_seen, ending, flags: stay.flags() }
}

data ReportReply is Json { id: Text, at: Moment, lot: Text, seen: Seen, received: Moment }
data CarReply is Json { plate: Plate, stays: List<StayReply>, reports: List<ReportReply> }

fn show(manager: Manager, request: Request, plate: Plate) -> CarReply {
  car = Car { airline: manager.airline, plate }
  database.read(request, state => {
    reports = state.parking.reports_of(car).map(((id, report)) => {
      stays.Sighting { at, lot, seen } = report.sighting
      ReportReply { id, at, lot, seen, received: report.received }
    })

    if reports.is_empty() { fail error.not_found() }
    CarReply {
      plate,
      stays: state.parking.stays_of(car).map(stay => StayReply.of(stay)),
      reports: reports.sorted_by(it => it.at),
    }
  })
}
