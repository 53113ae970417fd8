// The routes by which gates and attendants say what they've seen, and mistakes are withdrawn.
import error
import json { Json }
import server/http { Request, Response, SignedIn }
import server/verbs { Verbs }
import ./access { Attendant, Gate, Operator }
import ./names { Name, Plate }
import ./parking { Car, Report }
import ./state { database }
import ./stays { Sighting }

pub fn add_routes(edit router: http.Router<Text>) {
  // A gate may not send an event again, so one is saved even if the gate hangs up.
  router.with(http.Options { slow: :finish }, group => {
    group.write("POST /lots/:lot/events", add_event)
  })

  router.write("POST /lots/:lot/checks", add_check)
  router.write("DELETE /airlines/:airline/cars/:plate/reports/:id", withdraw)
}

type Direction = entry | exit
data GateEvent is Json { airline: Name, plate: Plate, direction: Direction, at: Moment }

fn add_event(gate: Gate, request: Request, event: GateEvent) -> Response {
  seen: stays.Seen = match event.direction {
    :entry => :entry
    :exit => :exit
  }

  car = Car { airline: event.airline, plate: event.plate }
  save(gate.by, request, car, Sighting { at: event.at, lot: gate.lot, seen })
}

type Finding = present | absent

// `at` can't default to now, or a check that's sent again would be a new sighting.
data LotCheck is Json { airline: Name, plate: Plate, found: Finding, at: Moment }

fn add_check(attendant: Attendant, request: Request, check: LotCheck) -> Response {
  seen: stays.Seen = match check.found {
    :present => :present
    :absent => :absent
  }

  car = Car { airline: check.airline, plate: check.plate }
  save(attendant.by, request, car, Sighting { at: check.at, lot: attendant.lot, seen })
}

pub data Saved is Json { id: Text }

// A sighting that's sent again gets 200, and the id that it got the first time.
fn save(caller: SignedIn<Text>, request: Request, car: Car, sighting: Sighting) -> Response {
  database.write(request, caller, (state, tx) => {
    if not state.airlines.has(car.airline) {
      fail error.new(422, "No airline has that name.", code: "unknown_airline")
    }

    if state.parking.find(car, sighting) is some(id) { return http.json_of(200, Saved { id }) }
    id = tx.new_id()
    state.parking.add(car, id, Report { sighting, by: tx.user_id, received: tx.now })
    http.json_of(201, Saved { id })
  })
}

fn withdraw(operator: Operator, request: Request, airline: Str, plate: Plate, id: Str) -> Response {
  database.write(request, operator, (state, tx) => {
    state.parking.withdraw(Car { airline, plate }, id, tx.now)
    http.empty(204)
  })
}
