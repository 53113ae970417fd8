// The routes by which attendants send all of a lot's plates at once, and mistakes are withdrawn.
import error
import json { Json }
import time { YearMonth }
import server/http { Request, Response }
import server/verbs { Verbs }
import ./access { Attendant, Operator }
import ./names { Plate }
import ./reports { Saved }
import ./state { database, State }
import ./stays { Stay }
import ./sweep { Sweep }

const max_plates = 2_000
const sweeps_per_reply = 200

pub fn add_routes(edit router: http.Router<Text>) {
  // One sweep can change the stay of every car in its lot, and a list reads every airline's month.
  router.with(http.Options { cpu: 10s }, group => {
    // A plate of 16 letters can take 200 bytes of JSON.
    group.with(http.Options { max_body: 1 << 20 }, large => {
      large.write("POST /lots/:lot/sweeps", add)
    })

    group.write("DELETE /lots/:lot/sweeps/:id", withdraw)
    group.read("GET /lots/:lot/sweeps", list)
  })
}

data NewSweep is Json { at: Moment, plates: List<Plate> }

// A sweep that's sent again gets 200, and the id that it got the first time.
fn add(attendant: Attendant, request: Request, new: NewSweep) -> Response {
  plates = Set.of(new.plates.map(it => it.text()))
  if plates.size > max_plates {
    fail error.bad_request("A sweep may have 2,000 plates at most.")
  }

  (lot, at) = (attendant.lot, new.at)
  database.write(request, attendant.by, (state, tx) => {
    if state.parking.sweeps.find(lot, at, plates) is some(id) {
      return http.json_of(200, Saved { id })
    }

    id = tx.new_id()
    state.parking.add_sweep((lot, at, id), Sweep { plates, by: tx.user_id, received: tx.now })
    http.json_of(201, Saved { id })
  })
}

fn withdraw(operator: Operator, request: Request, lot: Str, id: Str) -> Response {
  database.write(request, operator, (state, tx) => {
    state.parking.withdraw_sweep(lot, id, tx.now)
    http.empty(204)
  })
}

data Which is http.Query { month: YearMonth, after: Text? = none }
data SweepReply is Json { id: Text, at: Moment, plates: Int, unmatched: List<Text> }
data SweepsReply is Json { sweeps: List<SweepReply>, next: Text? }

// Shows each sweep's plates that no stay accounts for, which are the cars to look into.
fn list(attendant: Attendant, request: Request, which: Which) -> SweepsReply {
  lot = attendant.lot
  database.read(request, state => {
    after = which.after.map(id => state.parking.sweeps.get(lot, id).0)
    by_plate = stays_by_plate(state, lot, which.month)

    // One more than a reply holds shows whether any remain.
    var sweeps = state.parking.sweeps.map_month(
      lot,
      which.month,
      after,
      sweeps_per_reply + 1,
      ((_, at, id), sweep) => {
        unmatched = sweep.plates.keys().filter(plate => {
          stays = by_plate.get(plate) else return true
          not stays.any(it => it.includes(at))
        })

        SweepReply { id, at, plates: sweep.plates.size, unmatched: unmatched.sorted() }
      },
    )

    has_more = sweeps.size > sweeps_per_reply
    sweeps.truncate(sweeps_per_reply)
    SweepsReply { next: if has_more { sweeps.last()?.id } else { none }, sweeps }
  })
}

// Every airline's stays in the lot that are at least partly in the month.
fn stays_by_plate(state: State, lot: Str, month: YearMonth) -> Map<Text, List<Stay>> {
  var by_plate = Map<Text, List<Stay>>()
  for airline in state.airlines.all().keys() {
    for (plate, stay) in state.parking.stays_in(airline, month) {
      if stay.lot == lot { by_plate.get_or_insert(plate, []).push(stay) }
    }
  }

  by_plate
}
