// Plays drawn histories on the server and on the model in model.tests, and compares their replies.
// Events go missing, come late, come again and are read twice, lots are checked and swept, reports
// and sweeps are withdrawn, terms are set and removed, and months are billed in between.
import json { Json }
import random { Rng }
import server/scenarios { Reply, TestClient, kill, start }
import ./contract { Terms }
import ./gap_model { SentSweep }
import ./model {
  Airline, ParkedCar, Report, ShownStay, Statement, drop_seconds, month_count, month_start,
}
import ./scene {
  add_airline, issue_bill, key_for, operator, send_report, send_sweep, set_terms, with_airport,
  withdraw_report, withdraw_sweep,
}
import ./stays { Seen, Sighting }

with scenarios

const steps_per_history = 40

// Some names begin with others, and both airlines have the same plates.
const airline_names: [Str] = ["kite", "kite-2"]
const plates: [Str] = ["A", "A1", "B"]
const lots: [Str] = ["north", "field"]

fn pick<T: Copy>(edit rng: Rng, choices: [T]) -> T { choices[rng.below(choices.size)] }

// Most times are close to the end of January or February, so that many share a minute or tie.
fn draw_time(edit rng: Rng) -> Moment {
  midnight = month_start(1 + rng.below(2))
  minutes = pick(edit rng, [-20_000, -2, -1, -1, 0, 0, 1])
  midnight + 1m * minutes + pick(edit rng, [0s, 0s, 20s, 59_999ms])
}

fn draw_terms(edit airline: Airline, month: Int, edit rng: Rng) {
  terms = Terms {
    spaces: pick<contract.Spaces>(edit rng, [0, 1, 1, 2, 3]),
    rent_cents_per_space: 9_000,
    near_cents_per_day: pick<contract.Price>(edit rng, [2_500, 3_100]),
    remote_cents_per_day: 1_000,
  }

  set_terms("2027-0{month + 1}", terms, airline.name)
  airline.terms[month] = terms
}

fn remove_terms(edit airline: Airline, month: Int) {
  reply = operator().delete("/airlines/{airline.name}/contract/2027-0{month + 1}")
  if month == 0 {
    expect reply.status() == 409 and reply.text_at("error") == "first_terms"
    return
  }

  expect reply.status() == if airline.terms.has(month) { 204 } else { 404 }
  airline.terms.swap_remove(month)
}

fn send(edit airline: Airline, plate: Str, sighting: Sighting) {
  reply = send_report(sighting.seen.name, plate, "{sighting.at}", sighting.lot, airline.name)
  if airline.reports.first_where(it => it.plate == plate and it.sighting == sighting)
      is some(first) {
    expect reply.status() == 200 and reply.text_at("id") == first.id
    return
  }

  expect reply.status() == 201
  airline.reports.push(Report { id: reply.text_at("id"), plate, sighting })
}

// Sends a sweep, which may be a repeat, and sometimes withdraws one.
fn sweep_a_lot(edit airlines: List<Airline>, edit rng: Rng) {
  var sweeps = copy airlines[0].sweeps
  sweep = if not sweeps.is_empty() and rng.below(4) == 0 {
    pick(edit rng, sweeps.values())
  } else {
    listed = plates.filter(_ => rng.below(3) > 0).map(it => "{it}")
    SentSweep { lot: pick(edit rng, lots), at: draw_time(edit rng), plates: listed }
  }

  var shuffled = copy sweep.plates
  rng.shuffle(edit shuffled)
  reply = send_sweep("{sweep.at}", shuffled, sweep.lot)
  repeated =
    sweeps.filter((_, it) => (it.lot, it.at, it.plates) == (sweep.lot, sweep.at, sweep.plates))
  if repeated.is_empty() {
    expect reply.status() == 201
    sweeps[reply.text_at("id")] = sweep
  } else {
    expect reply.status() == 200 and repeated.has(reply.text_at("id"))
  }

  if rng.below(4) == 0 {
    id = pick(edit rng, sweeps.keys())
    edit mistake = sweeps.get(id) else panic("that's one of its keys")
    withdraw_sweep(id, mistake.lot)
    mistake.is_withdrawn = true
  }

  for edit airline in airlines { airline.sweeps = sweeps }
}

type Step =
  | trip
  | sighting
  | repeat
  | second_read
  | withdrawal
  | new_terms
  | removed_terms
  | billing

const step_mix: [Step] = [
  :trip,
  :trip,
  :sighting,
  :sighting,
  :sighting,
  :sighting,
  :repeat,
  :repeat,
  :second_read,
  :second_read,
  :withdrawal,
  :withdrawal,
  :new_terms,
  :new_terms,
  :removed_terms,
  :billing,
  :billing,
  :billing,
]

fn take_step(edit airline: Airline, edit rng: Rng) {
  (plate, lot) = (pick(edit rng, plates), pick(edit rng, lots))
  match pick(edit rng, step_mix) {
    :trip => {
      (one_end, other_end) = (draw_time(edit rng), draw_time(edit rng))
      var events = [
        Sighting { at: min(one_end, other_end), lot, seen: :entry },
        Sighting { at: max(one_end, other_end), lot, seen: :exit },
      ]

      rng.shuffle(edit events)
      for event in events { send(edit airline, plate, event) }
    }
    :sighting => {
      seen = pick(edit rng, Seen.all)
      send(edit airline, plate, Sighting { at: draw_time(edit rng), lot, seen })
    }
    :repeat => if not airline.reports.is_empty() {
      earlier = pick(edit rng, airline.reports)
      send(edit airline, earlier.plate, earlier.sighting)
    }
    :second_read => if not airline.reports.is_empty() {
      first = pick(edit rng, airline.reports)
      at = first.sighting.at + pick(edit rng, [-60s, -5s, 5s, 40s, 60s, 60_001ms])
      send(edit airline, first.plate, Sighting { ..first.sighting, at })
    }
    :withdrawal => if not airline.reports.is_empty() {
      edit mistake = airline.reports[rng.below(airline.reports.size)]
      withdraw_report(mistake.plate, mistake.id, airline.name)
      mistake.is_withdrawn = true
    }
    :new_terms => draw_terms(edit airline, rng.below(month_count), edit rng)
    :removed_terms => remove_terms(edit airline, rng.below(month_count))
    :billing => {
      month = pick(edit rng, [0, 0, 1, 1, 2])
      if airline.status(month) == "doubtful_stays" and rng.below(4) > 0 {
        expect request_bill(airline, month).text_at("error") == "doubtful_stays"
        check_lots(edit airline, edit rng)
      }

      bill(edit airline, month)
    }
  }
}

// Looks for each car that should be parked, which has to settle every doubt.
fn check_lots(edit airline: Airline, edit rng: Rng) {
  for (plate, stay) in airline.arrivals() {
    if stay.ending is not :still_parked { continue }
    at = month_start(2) + 1h + 1s * airline.reports.size
    seen = pick<Seen>(edit rng, [:present, :absent])
    send(edit airline, plate, Sighting { at, lot: stay.lot, seen })
  }

  expect [0, 1].all(month => airline.status(month) != "doubtful_stays")
}

fn request_bill(airline: Airline, month: Int) -> Reply {
  issue_bill("2027-0{month + 1}", airline.name)
}

fn bill(edit airline: Airline, month: Int) {
  status = airline.status(month)
  reply = request_bill(airline, month)
  if status is "month_not_over" | "doubtful_stays" {
    expect reply.status() == 409 and reply.text_at("error") == status
    return
  }

  expect reply.status() == if status == "billed" { 200 } else { 201 }
  if status != "billed" {
    airline.bills.push(model.Bill {
      month,
      statement: airline.statement(month, month_start(month + 1)),
    })
  }

  expect reply.int_at("revision") == airline.bills_for(month).size
}

data BillSummary is Json { total_cents: Int, due_cents: Int }
data ShownBill is Json { bill: BillSummary, statement: Statement }

// Each bill still says what it did when it was issued, and asks for what the earlier ones didn't.
fn compare_bills(airline: Airline, manager: TestClient, month: Int) {
  path = "/airlines/{airline.name}/bills/2027-0{month + 1}"
  bills = airline.bills_for(month)
  var asked_cents = 0
  for earlier, statement in bills {
    shown = json.decode<ShownBill>(manager.get("{path}?revision={earlier + 1}").body)
    asked_cents += shown.bill.due_cents
    expect shown.statement == statement
    expect asked_cents == statement.total_cents and shown.bill.total_cents == asked_cents
  }

  expect manager.get("{path}?revision={bills.size + 1}").status() == 404
}

data ShownMonth is Json { status: Text, billed_cents: Int, revisions: Int, disputed_trips: Int }
data ShownMonths is Json { months: List<ShownMonth> }

fn compare_months(airline: Airline, manager: TestClient) {
  shown = json.decode<ShownMonths>(manager.get("/airlines/{airline.name}/bills").body)
  expect shown.months.reversed() == List.filled_by(month_count, month => {
    bills = airline.bills_for(month)
    billed_cents = bills.last()?.total_cents else 0
    ShownMonth {
      status: airline.status(month),
      billed_cents,
      revisions: bills.size,
      disputed_trips: airline.disputed_trips(month).size,
    }
  })
}

fn compare_statement(airline: Airline, manager: TestClient, month: Int) {
  asked = Clock.now()
  reply = manager.get("/airlines/{airline.name}/statements/2027-0{month + 1}")
  shown = json.decode_strict<Statement>(reply.body)
  end = month_start(month + 1)
  expect min(drop_seconds(asked), end) <= shown.end <= min(Clock.now(), end)
  expect shown == airline.statement(month, shown.end)
}

data DisputedTrips is Json { trips: List<model.DisputedTrip> }

fn compare_disputed_trips(airline: Airline, manager: TestClient, month: Int) {
  reply = manager.get("/airlines/{airline.name}/disputed-trips/2027-0{month + 1}")
  expect json.decode_strict<DisputedTrips>(reply.body).trips == airline.disputed_trips(month)
}

data Occupancy is Json { covered: Int, overflow: Int, cars: List<ParkedCar> }

fn compare_occupancy(airline: Airline, manager: TestClient, at: Moment) {
  shown = json.decode<Occupancy>(manager.get("/airlines/{airline.name}/occupancy?at={at}").body)
  cars = airline.line_at(at)
  covered = cars.count(it => it.is_covered)
  expect shown == Occupancy { covered, overflow: cars.size - covered, cars }
}

data ShownReport is Json { id: Text, withdrawn: Moment?, double_of: Text? }
data ShownCar is Json { stays: List<ShownStay>, reports: List<ShownReport> }

fn compare_car(airline: Airline, manager: TestClient, plate: Str) {
  reply = manager.get("/airlines/{airline.name}/cars/{plate}")
  reports = airline.reports.filter(it => it.plate == plate).sorted_by(it => it.sighting.at)
  expect reply.status() == if reports.is_empty() { 404 } else { 200 }
  if reports.is_empty() { return }

  shown = json.decode<ShownCar>(reply.body)
  expect shown.stays == airline.stays_of(plate).map(it => ShownStay.of(it))
  expect shown.reports.map(it => (it.id, it.withdrawn is not none))
    == reports.map(it => (it.id, it.is_withdrawn))
  expect shown.reports.map(it => it.double_of) == reports.map(it => airline.double_of(it))
}

data Doubtful is Json { airline: Text, plate: Text, stay: ShownStay }
data Doubts is Json { stays: List<Doubtful> }

// It's the first of March, so a car is in doubt if it should be parked, and wasn't seen today.
fn compare_doubts(airlines: [Airline], lot: Str) {
  var stays = List<Doubtful>()
  for airline in airlines {
    for (plate, stay) in airline.arrivals() {
      if stay.lot == lot and stay.ending is :still_parked and stay.last_seen < month_start(2) {
        stays.push(Doubtful { airline: airline.name, plate, stay: ShownStay.of(stay) })
      }
    }
  }

  stays.sort_by(it => (it.stay.last_seen, it.airline[..], it.plate[..]))
  expect json.decode<Doubts>(operator().get("/lots/{lot}/doubtful-stays").body).stays == stays
}

data ShownSweeps is Json { sweeps: List<model.ShownSweep> }

fn compare_sweeps(airlines: [Airline], lot: Str, month: Int) {
  reply = operator().get("/lots/{lot}/sweeps?month=2027-0{month + 1}")
  expect json.decode_strict<ShownSweeps>(reply.body).sweeps == model.sweeps_in(airlines, lot, month)
}

test "the server agrees with the model through any history" (seed: u32) {
  set_time_limit(240s)
  with_airport(() => {
    var rng = random.new(seed)
    add_airline("kite-2")
    managers = airline_names.map(name => key_for("manager", name))
    var airlines = airline_names.map(name => Airline { name, terms: Map() })
    for edit airline in airlines { draw_terms(edit airline, 0, edit rng) }

    // Some airports never sweep their lots.
    sweeps_in_four_steps = rng.below(4)
    for _ in 0..steps_per_history {
      if rng.below(4) < sweeps_in_four_steps { sweep_a_lot(edit airlines, edit rng) }
      which = pick(edit rng, [0, 0, 0, 1])
      take_step(edit airlines[which], edit rng)
      compare_statement(airlines[which], managers[which], rng.below(month_count))
      compare_months(airlines[which], managers[which])
    }

    // The indexes are built again from the saved rows.
    if rng.below(2) == 0 {
      kill()
      start([])
    }

    for which, airline in airlines {
      for month in 0..month_count {
        compare_statement(airline, managers[which], month)
        compare_bills(airline, managers[which], month)
        compare_disputed_trips(airline, managers[which], month)
      }

      for plate in plates { compare_car(airline, managers[which], plate) }
      for _ in 0..3 {
        compare_occupancy(airline, managers[which], draw_time(edit rng))
      }
    }

    for lot in lots {
      compare_doubts(airlines, lot)
      for month in 0..month_count { compare_sweeps(airlines, lot, month) }
    }
  })
}
