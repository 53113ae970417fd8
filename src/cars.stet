// The routes that show a manager the airline's cars.
import error
import json { Json }
import server/http { Request }
import server/verbs { Verbs }
import ./access { Manager }
import ./calendar { minute_of, month_of }
import ./contract { Zone }
import ./cover { Span }
import ./meter
import ./names { Plate }
import ./parking { Car, Report }
import ./state { database }
import ./stays { Ending, Flag, Seen, Stay }

pub fn add_routes(edit router: http.Router<Text>) {
  router.read("GET /airlines/:airline/occupancy", occupancy)
  router.read("GET /airlines/:airline/cars/:plate", show)
}

pub data StayReply is Json {
  lot: Text,
  began: Moment,
  last_seen: Moment,
  ending: Ending,
  flags: List<Flag>,
}

pub fn StayReply.of(stay: Stay) -> StayReply {
  claim result.shows(stay)

  Stay { lot, began, last_seen, ending, .. } = stay
  StayReply { lot, began, last_seen, ending, flags: stay.flags() }
}

pub spec fn StayReply.shows(self, stay: Stay) -> Bool {
  (@lot, @began, @last_seen, @ending) == (stay.lot, stay.began, stay.last_seen, stay.ending)
    and @flags.has(:no_entry) == not stay.has_entry
    and @flags.has(:no_exit) == (stay.ending is not :exited)
    and @flags.has(:swept) == stay.is_swept
}

data ReportReply is Json {
  id: Text,
  at: Moment,
  lot: Text,
  seen: Seen,
  received: Moment,
  withdrawn: Moment?,
  double_of: Text?,
}

data CarReply is Json { plate: Plate, stays: List<StayReply>, reports: List<ReportReply> }

fn show(manager: Manager, request: Request, plate: Plate) -> CarReply {
  car = Car { airline: manager.airline, plate }
  database.read(request, state => {
    double_reads = state.parking.double_reads(car)
    reports = state.parking.reports_of(car).map(((id, report)) => {
      Report { sighting, received, withdrawn, .. } = report
      stays.Sighting { at, lot, seen } = sighting
      ReportReply { id, at, lot, seen, received, withdrawn, double_of: double_reads.get(id) }
    })

    if reports.is_empty() { fail error.not_found() }
    CarReply {
      plate,
      stays: state.parking.stays_of(car).map(stay => StayReply.of(stay)),
      reports: reports.sorted_by(it => it.at),
    }
  })
}

data When is http.Query { at: Moment? = none }
data ParkedCar is Json { plate: Text, zone: Zone, is_covered: Bool, stay: StayReply }

data Occupancy is Json {
  at: Moment,
  spaces: Int,
  covered: Int,
  overflow: Int,
  cars: List<ParkedCar>,
}

// The cars that are parked in one minute. The first that isn't covered gets the next free space.
fn occupancy(manager: Manager, request: Request, when: When) -> Occupancy {
  now = Clock.now()
  at = when.at else now
  if at > now {
    fail error.new(422, "That time is in the future.", code: "in_the_future")
  }

  minute = minute_of(at)
  database.read(request, state => {
    spaces = state.terms_in(manager.airline, month_of(at)).spaces
    this_month = state.stays_in(manager.airline, month_of(at))
    cars = meter.measure(this_month, Span { start: minute, end: minute + 1 }, spaces)
      .filter(it => it.split.start < it.split.end)
      .map(it => ParkedCar {
        plate: it.car.plate,
        zone: it.car.zone,
        is_covered: it.split.covered_minutes() > 0,
        stay: StayReply.of(it.car.stay),
      })

    covered = cars.count(it => it.is_covered)
    Occupancy {
      at: calendar.start_of_minute(minute),
      spaces,
      covered,
      overflow: cars.size - covered,
      cars,
    }
  })
}
