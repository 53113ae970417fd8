// A slow, plain model of the whole service, written from SPEC.md, README.md and NOTES.md. It keeps
// only a list of reports and one of sweeps, and works out each reply from the start. history.tests
// compares the server with it.
import json { Json }
import time
import ./contract { Terms, Zone }
import ./double_model { expected_doubles }
import ./gap_model { SentSweep, expected_filled }
import ./stays { Sighting, Stay }
import ./trips { Trip }
import ./trip_model { disputes, expected_missed_at, expected_trips }

// The model knows January, February and March of 2027, as months 0 to 2.
pub const month_count = 3

pub fn month_start(month: Int) -> Moment {
  time.parse("2027-0{month + 1}-01T00:00:00Z") else panic("that's a time")
}

pub fn drop_seconds(at: Moment) -> Moment { Moment.from_seconds(at.seconds() / 60 * 60) }

pub data Report { id: Text, plate: Text, sighting: Sighting, is_withdrawn: Bool = false }

// `terms` are by their first month, and always include January's. Every airline has the same
// `sweeps`, which are by id.
pub data Airline {
  name: Text,
  terms: Map<Int, Terms>,
  reports: List<Report> = [],
  sweeps: Map<Text, SentSweep> = Map(),
  bills: List<Bill> = [],
}

// `statement` is what the month's statement said when the bill was issued.
pub data Bill { month: Int, statement: Statement }

// These have the shapes of the server's replies.
pub data ShownStay is Json {
  lot: Text,
  began: Moment,
  last_seen: Moment,
  ending: Text,
  flags: List<Text>,
}

pub data Minutes is Json { start: Moment, end: Moment, minutes: Int }

pub data Charge is Json {
  stay: ShownStay,
  zone: Zone,
  overflow: Minutes? = none,
  covered: Minutes? = none,
  cents_per_day: Int,
  cents: Int = 0,
}

pub data CarCharge is Json {
  plate: Text,
  covered_minutes: Int,
  overflow_minutes: Int,
  cents: Int,
  stays: List<Charge>,
}

pub data Statement is Json {
  start: Moment,
  end: Moment,
  terms: Terms,
  rent_cents: Int,
  overflow_cents: Int,
  total_cents: Int,
  cars: List<CarCharge>,
}

pub data ParkedCar is Json { plate: Text, zone: Zone, is_covered: Bool, stay: ShownStay }

pub data DisputingReport is Json { id: Text, at: Moment, lot: Text, seen: Text }

pub data DisputedTrip is Json {
  plate: Text,
  lot: Text,
  entry: Moment,
  exit: Moment,
  reports: List<DisputingReport>,
  missed_at: Moment?,
}

pub data ShownSweep is Json { id: Text, at: Moment, plates: Int, unmatched: List<Text> }

pub fn ShownStay.of(stay: Stay) -> ShownStay {
  var flags = List<Text>()
  if not stay.has_entry { flags.push("no_entry") }
  if stay.ending is not :exited { flags.push("no_exit") }
  if stay.is_swept { flags.push("swept") }
  Stay { lot, began, last_seen, ending, .. } = stay
  ShownStay { lot, began, last_seen, ending: ending.name, flags }
}

fn zone_of(stay: Stay) -> Zone {
  if stay.lot == "north" { :near } else { :remote }
}

pub fn Airline.terms_in(self, month: Int) -> Terms { @terms.get(month) else @terms_in(month - 1) }

fn Airline.standing(self, plate: Str) -> List<Report> {
  @reports.filter(it => it.plate == plate and not it.is_withdrawn)
}

fn Airline.counted(self, plate: Str) -> List<Report> {
  doubles = expected_doubles(@standing(plate).map(it => it.sighting))
  @standing(plate).filter(it => not doubles.has(it.sighting))
}

// The id of the event that counts for the report, if that's a double read.
pub fn Airline.double_of(self, report: Report) -> Text? {
  standing = @standing(report.plate)
  first = try expected_doubles(standing.map(it => it.sighting)).get(report.sighting)
  standing.first_where(it => it.sighting == first)?.id
}

pub fn Airline.stays_of(self, plate: Str) -> List<Stay> {
  expected_filled(plate, @counted(plate).map(it => it.sighting), @sweeps.values())
}

// Every stay that there has ever been, with its plate, in order of arrival.
pub fn Airline.arrivals(self) -> List<(Text, Stay)> {
  plates = Set.of(@reports.map(it => it.plate)).keys()
  plates
    .flat_map(plate => @stays_of(plate).map(stay => (copy plate, stay)))
    .sorted_by(((plate, stay)) => (stay.began, plate[..]))
}

pub fn Airline.disputed_trips(self, month: Int) -> List<DisputedTrip> {
  var found = List<DisputedTrip>()
  for plate in Set.of(@reports.map(it => it.plate)) {
    counted = @counted(plate)
    for trip in expected_trips(counted.map(it => it.sighting)) {
      if trip.entry >= month_start(month + 1) or trip.exit < month_start(month) { continue }
      var reports = counted.filter(it => disputes(it.sighting, trip)).map(report => {
        Sighting { at, lot, seen } = report.sighting
        DisputingReport { id: report.id, at, lot, seen: seen.name }
      })

      reports.sort_by(it => (it.at, it.lot[..], it.seen[..]))
      missed_at = expected_missed_at(plate, trip, @sweeps.values())
      if reports.is_empty() and missed_at is none { continue }
      Trip { lot, entry, exit } = trip
      found.push(DisputedTrip { plate, lot, entry, exit, reports, missed_at })
    }
  }

  found.sorted_by(it => (it.entry, it.plate[..], it.lot[..]))
}

pub fn sweeps_in(airlines: [Airline], lot: Str, month: Int) -> List<ShownSweep> {
  var shown = List<ShownSweep>()
  for id, sweep in airlines[0].sweeps {
    if sweep.lot != lot or sweep.is_withdrawn { continue }
    if not (month_start(month) <= sweep.at < month_start(month + 1)) { continue }
    unmatched = sweep.plates.filter(plate => {
      airlines.flat_map(it => it.stays_of(plate)).all(stay => {
        has_left = stay.ending is not :still_parked and stay.last_seen < sweep.at
        stay.lot != lot or stay.began > sweep.at or has_left
      })
    })

    shown.push(ShownSweep {
      id,
      at: sweep.at,
      plates: sweep.plates.size,
      unmatched: unmatched.sorted(),
    })
  }

  shown.sorted_by(it => it.at)
}

// A time in which nobody comes or goes. The cars are positions in `arrivals`.
data Spell { start: Moment, end: Moment, covered: List<Int>, waiting: List<Int> }

// Plays out the line for spaces, from the start of January until a whole minute.
fn Airline.play_until(self, until: Moment) -> List<Spell> {
  line = @arrivals().map(((_, stay)) => stay)
  month_starts = List.filled_by(month_count, month => month_start(month))
  changes = month_starts + line.flat_map(it => [it.began, it.last_seen].map(at => drop_seconds(at)))
  turns = Set.of(changes).keys().filter(at => at < until).sorted()

  var spells = List<Spell>(), covered = List<Int>(), waiting = List<Int>()
  for turn, start in turns {
    for car, stay in line {
      if drop_seconds(stay.began) == start { waiting.push(car) }
      if stay.ending is not :still_parked and drop_seconds(stay.last_seen) == start {
        covered.retain(it => it != car)
        waiting.retain(it => it != car)
      }
    }

    spaces = @terms_in(month_starts.count(it => it <= start) - 1).spaces
    while covered.size > spaces and covered.pop() is some(car) { waiting.insert(0, car) }
    while covered.size < spaces and not waiting.is_empty() { covered.push(waiting.remove(0)) }
    spells.push(Spell { start, end: turns.get(turn + 1) else until, covered, waiting })
  }

  spells
}

fn minutes_of(spells: [Spell]) -> Minutes? {
  Minutes {
    start: try spells.first()?.start,
    end: try spells.last()?.end,
    minutes: spells.sum(it => (it.end - it.start).seconds() / 60),
  }
}

// `end` is the end of the month, or of the last minute of it that has passed.
pub fn Airline.statement(self, month: Int, end: Moment) -> Statement {
  start = month_start(month)
  terms = @terms_in(month)
  spells = @play_until(end).filter(it => it.start >= start)
  var by_plate = Map<Text, List<Charge>>()
  for car, (plate, stay) in @arrivals() {
    if stay.began >= month_start(month + 1) { continue }
    if stay.last_seen < start and stay.ending is not :still_parked { continue }

    zone = zone_of(stay)
    rate: Int = if zone is :near { terms.near_cents_per_day } else { terms.remote_cents_per_day }
    overflow = minutes_of(spells.filter(it => it.waiting.has(car)))
    by_plate.get_or_insert(plate, []).push(Charge {
      stay: ShownStay.of(stay),
      zone,
      overflow,
      covered: minutes_of(spells.filter(it => it.covered.has(car))),
      cents_per_day: rate,
      cents: (overflow?.minutes else 0) * rate / (24 * 60),
    })
  }

  cars = by_plate.map((plate, charges) => CarCharge {
    plate,
    covered_minutes: charges.sum(it => it.covered?.minutes else 0),
    overflow_minutes: charges.sum(it => it.overflow?.minutes else 0),
    cents: charges.sum(it => it.cents),
    stays: charges,
  })

  rent_cents = terms.spaces * terms.rent_cents_per_space
  overflow_cents = cars.sum(it => it.cents)
  Statement {
    start,
    end,
    terms,
    rent_cents,
    overflow_cents,
    total_cents: rent_cents + overflow_cents,
    cars: cars.sorted_by(it => it.plate[..]),
  }
}

// The covered cars, and then those that are waiting.
pub fn Airline.line_at(self, at: Moment) -> List<ParkedCar> {
  arrivals = @arrivals()
  spell = @play_until(drop_seconds(at) + 1m).pop() else panic("that's in 2027")
  (spell.covered + spell.waiting).map(car => {
    (plate, stay) = arrivals[car]
    is_covered = spell.covered.has(car)
    ParkedCar { plate, zone: zone_of(stay), is_covered, stay: ShownStay.of(stay) }
  })
}

pub fn Airline.bills_for(self, month: Int) -> List<Statement> {
  @bills.filter(it => it.month == month).map(it => it.statement)
}

// All that a bill has to be revised for, besides the terms.
fn Statement.minutes(self) -> List<(Text, Zone, Minutes?, Minutes?)> {
  @cars
    .flat_map(car => car.stays.map(it => (copy car.plate, it.zone, it.overflow, it.covered)))
    .filter(((_, _, overflow, covered)) => overflow is not none or covered is not none)
}

// The status of a month on the first of March.
pub fn Airline.status(self, month: Int) -> Text {
  if month == 2 { return "month_not_over" }
  end = month_start(month + 1)
  if @arrivals().any(((_, stay)) => stay.ending is :still_parked and stay.last_seen < end) {
    return "doubtful_stays"
  }

  billed = @bills_for(month).pop() else return "ready"
  current = @statement(month, end)
  is_unchanged = billed.terms == current.terms and billed.minutes() == current.minutes()
  if is_unchanged { "billed" } else { "outdated" }
}
