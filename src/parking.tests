import random
import server/rules
import server/saved_state
import server/scenarios { kill, main_host, start }
import ./bill
import ./double_model { expected_counted }
import ./gap_model { SentSweep, expected_filled }
import ./scene { issue_bill, operator, rent_free, rented, set_terms, stays_of, with_airport }
import ./state { database, State }
import ./stay_model { expected_stays }
import ./trip_model { disputes, expected_missed_at, expected_trips }

fn report_at(minute: Int, seen: stays.Seen) -> Report {
  at = Moment.epoch() + 1m * minute
  Report { sighting: Sighting { at, lot: "north", seen }, by: "gate", received: at }
}

fn kites(plate: Str) -> Car {
  Car { airline: "kite", plate: Plate.read(plate) else panic("that's a plate") }
}

test "a car at its limit of reports can still leave" {
  car = kites("AB1")
  var parking = Parking {}
  for minute in 1..10_000 {
    parking.reports.insert(("kite", "AB1", "{minute}"), report_at(minute, :present))
  }

  parking.add(car, "last", report_at(20_000, :present))
  parking.add(car, "leaves", report_at(20_001, :exit))
  expect parking.add(car, "returns", report_at(20_002, :entry)) fails error.Error {
    status: 409,
    ..,
  }
}

test "a car at its limit of reports can still be checked for a bill, or get a late exit" {
  var parking = Parking {}
  for minute in 1..10_000 {
    parking.reports.insert(("kite", "AB1", "{minute}"), report_at(minute, :present))
  }

  parking.add(kites("AB1"), "last", report_at(20_000, :entry))
  needed = each(report_at(31 * 1_440, :present), report_at(15_000, :exit))
  expect parking.add(kites("AB1"), "needed", needed) succeeds
}

test "a double read takes up room among its car's reports, and is refused at the limit" {
  (car, limits) = (kites("AB1"), Limits { reports_per_car: 2 })
  first = report_at(0, each(stays.Seen.entry, stays.Seen.exit)).sighting
  var parking = Parking {}
  for later in [0s, 5s] {
    parking = parking.given(car, Sighting { ..first, at: first.at + later }, limits)
      else panic("there's room")
  }

  expect parking.given(car, Sighting { ..first, at: first.at + 9s }, limits) is none
  expect parking.given(car, report_at(60, :entry).sighting, limits) is none
}

test "a double read is taken in a month that's full of stays" {
  (car, limits) = (kites("AB1"), Limits { stays_per_month: 1 })
  parking = Parking().given(car, report_at(0, :entry).sighting, limits) else panic("there's room")
  expect parking.given(car, report_at(1, :entry).sighting, limits) is not none
  expect parking.given(car, report_at(2, :entry).sighting, limits) is none
}

type FewFortnights = Int where 0 <= it <= 7
data Drawn { fortnight: FewFortnights, is_north: Bool, seen: stays.Seen }

fn Drawn.sighting(self) -> Sighting {
  lot = if @is_north { "north" } else { "field" }
  Sighting { at: Moment.epoch() + 24h * 14 * @fortnight, lot, seen: @seen }
}

// Every drawn sighting is before this.
const first_of_may = Moment.epoch() + 24h * 120

// Returns the parking with the sighting added, or none if a limit refuses it.
fn Parking.given(self, car: Car, sighting: Sighting, limits: Limits) -> Parking? {
  var after = copy self
  report = Report { sighting, by: "gate", received: first_of_may }
  after.add(car, "{@reports.size()}", report, limits) catch error.Error { status: 409, .. } {
    return none
  }

  after
}

test "the limit of reports never keeps a stay from being settled, and refuses the rest" (
  history: List<Drawn>,
) {
  (car, no_room) = (kites("AB1"), Limits { reports_per_car: 0 })
  sightings = history.map(it => it.sighting())
  var parking = Parking {}
  for sighting in sightings {
    parking = parking.given(car, sighting, Limits {}) else panic("there's room")
  }

  for stay in parking.stays_of(car) {
    exit = Sighting { at: stay.last_seen + 1h, lot: stay.lot, seen: :exit }
    if expected_stays(sightings + [exit]).size == expected_stays(sightings).size {
      expect parking.given(car, exit, no_room) is not none
    }

    for seen in [stays.Seen.entry, stays.Seen.present] {
      expect parking.given(car, Sighting { ..exit, seen }, no_room) is none
    }

    for seen in [stays.Seen.present, stays.Seen.absent] {
      checked = parking.given(car, Sighting { at: first_of_may, lot: stay.lot, seen }, no_room)
      if stay.ending is :still_parked { expect checked is not none }
    }
  }
}

test "an entry is held to the limit of reports, even if it changes how a tie is read" {
  car = kites("AB1")
  var parking = Parking {}
  for (fortnight, is_north) in [(1, false), (1, true), (2, false)] {
    check = Drawn { fortnight, is_north, seen: :present }.sighting()
    parking = parking.given(car, check, Limits {}) else panic("there's room")
  }

  expect parking.given(car, report_at(60, :entry).sighting, Limits { reports_per_car: 0 }) is none
}

test "a month's limit of stays leaves out the cars that came after it" {
  set_time_limit(120s)
  var parking = Parking {}
  [short_stay] = stays.rebuild([report_at(0, :exit).sighting]) else panic("that's one stay")
  for car in 0..49_998 { parking.stays.put(("kite", "{car}", 0), short_stay) }
  parking.add(kites("FEB"), "1", report_at(31 * 1_440, :entry))

  for plate in ["A", "B"] { parking.add(kites(plate), "1", report_at(5, :entry)) }
  parking.add(kites("A"), "2", report_at(9, :exit))
  expect parking.add(kites("C"), "1", report_at(5, :entry)) fails error.Error { status: 409, .. }
}

test "a late entry can't take a later month past its limit of stays" {
  limits = Limits { stays_per_month: 1 }
  parking = Parking().given(kites("FEB"), report_at(31 * 1_440, :exit).sighting, limits)
    else panic("there's room")
  expect parking.given(kites("JAN"), report_at(0, :entry).sighting, limits) is none
}

type FewCars = Int where 0 <= it <= 2

fn stays_in_fullest_month(sightings_by_car: [List<Sighting>]) -> Int {
  found = sightings_by_car.flat_map(sightings => expected_stays(sightings))
  var most = 0
  for month in month_of(Moment.epoch()).through(month_of(first_of_may)) {
    begun = found.count(it => month_of(it.began) <= month)
    gone = found.count(it => it.ending is not :still_parked and month_of(it.last_seen) < month)
    most = max(most, begun - gone)
  }

  most
}

test "a report is refused just when it would take some month past its limit of stays" (
  history: List<(FewCars, Drawn)>,
) {
  var parking = Parking {}, taken = List.filled(3, List<Sighting>())
  for (car, drawn) in history {
    var wanted = copy taken
    wanted[car].push(drawn.sighting())
    after = parking.given(kites("{car}"), drawn.sighting(), Limits { stays_per_month: 2 })
    expect (after is none) == (stays_in_fullest_month(wanted) > 2)
    parking = after else continue
    taken = wanted
  }
}

fn Parking.sweep(edit self, sent: SentSweep, id: Int) {
  kept = Sweep { plates: Set.of(sent.plates), by: "attendant", received: first_of_may }
  @add_sweep((sent.lot, sent.at, "{id}"), kept)
}

type Step = trip | sighting | withdrawn_report | sweep | withdrawn_sweep

// What to draw each step from. A step or a lot that's listed twice is twice as likely.
data Mix {
  steps: List<Step>,
  lots: List<Text>,
  first_time: Moment,
  tick: Duration,  // from one possible time to the next
  times: Size,
  missed_one_in: Size,  // how often a sweep leaves a plate out
}

// Takes 50 drawn steps, and compares the stays and the disputed trips with the model after each.
// The model knows nothing of the order, or of which stays a sweep was taken to affect.
fn check_every_step(mix: Mix, seed: u32) {
  var rng = random.new(seed), parking = Parking {}, sent = List<SentSweep>()
  cars = [kites("A"), kites("B"), Car { ..kites("A"), airline: "lark" }]
  for _ in 0..50 {
    lot = mix.lots[rng.below(mix.lots.size)]
    at = mix.first_time + mix.tick * rng.below(mix.times)
    car = cars[rng.below(cars.size)]
    match mix.steps[rng.below(mix.steps.size)] {
      :trip => {
        parking.see(car, Sighting { at, lot, seen: :entry })
        parking.see(car, Sighting { at: at + mix.tick * rng.below(9), lot, seen: :exit })
      }
      :sighting => parking.see(car, Sighting { at, lot, seen: stays.Seen.all[rng.below(4)] })
      :withdrawn_report => if rng.choice(parking.reports_of(car)) is some((id, _)) {
        parking.withdraw(car, id, at)
      }
      :sweep => {
        plates: List<Text> = ["A", "B"]
        sent.push(SentSweep {
          lot,
          at,
          plates: plates.filter(_ => rng.below(mix.missed_one_in) > 0),
        })

        parking.sweep(sent[sent.size - 1], sent.size - 1)
      }
      :withdrawn_sweep => if not sent.is_empty() {
        id = rng.below(sent.size)
        sent[id].is_withdrawn = true
        parking.withdraw_sweep(sent[id].lot, "{id}", at)
      }
    }

    for it in cars {
      sightings = expected_counted(standing(parking.reports, it.key()))
      expect parking.stays_of(it) == expected_filled(it.plate.text(), sightings, sent)
      parking.check_disputed(it, sent)
    }
  }

  expect parking.stale_cars().is_empty()
}

fn Parking.see(edit self, car: Car, sighting: Sighting) {
  self = @given(car, sighting, Limits {}) else panic("there's room")
}

test "after every report, sweep and withdrawal, in any order, the stays match the model" (
  seed: u32,
) {
  set_time_limit(120s)
  mix = Mix {
    steps: List.filled(4, Step.sighting)
      + List.filled(4, Step.sweep)
      + [:withdrawn_report, :withdrawn_sweep],
    lots: ["north", "field"],
    first_time: Moment.epoch(),

    // Any two reads of a gate are close enough to be doubles, or some are, or none.
    tick: each(1us, 30s, 1h),
    times: 12,
    missed_one_in: 3,
  }

  check_every_step(mix, seed)
}

// Whether two standing sweeps in a row, in the middle of the stay, both leave the plate out.
fn was_away(plate: Str, stay: Stay, sent: [SentSweep]) -> Bool {
  during = sent.filter(
    it => not it.is_withdrawn and it.lot == stay.lot and stay.began < it.at < stay.last_seen
  )
  missed =
    during.map(it => it.at).filter(at => not during.any(it => it.at == at and it.plates.has(plate)))
  missed.any(one => missed.any(next => one < next and not during.any(it => one < it.at < next)))
}

// Most of these trips are whole, and have many sweeps in them. They cross the ends of two months.
test "after every step, in any order, a month lists just the trips that a report or two sweeps dispute" (
  seed: u32,
) {
  set_time_limit(120s)
  mix = Mix {
    steps: List.filled(6, Step.sweep)
      + [:trip, :trip, :sighting, :withdrawn_report, :withdrawn_sweep, :withdrawn_sweep],
    lots: ["north", "north", "field"],
    first_time: Moment.epoch() + 24h,
    tick: 24h * 5,
    times: 14,
    missed_one_in: 2,
  }

  check_every_step(mix, seed)
}

fn Parking.check_disputed(self, car: Car, sent: [SentSweep]) {
  plate = car.plate.text()
  sightings = expected_counted(standing(@reports, car.key()))
  disputed = expected_trips(sightings)
    .map(trip => JudgedTrip {
      trip,
      is_contradicted: sightings.any(it => disputes(it, trip)),
      lost_at: expected_missed_at(plate, trip, sent),
    })
    .filter(it => it.is_contradicted or it.lost_at is not none)

  for month in month_of(Moment.epoch()).through(month_of(first_of_may)) {
    listed = @disputed_in(car.airline, month).filter(it => it.0 == plate).map(it => it.1)
    expect listed
      == disputed.filter(it => month_of(it.trip.entry) <= month <= month_of(it.trip.exit))
  }

  // This doesn't use the model, which would share a gap in the rule: nobody is billed for a time
  // when sweeps show that the car was away, with neither a flag nor a disputed trip to warn them.
  for stay in @stays_of(car).filter(it => it.flags().is_empty() and was_away(plate, it, sent)) {
    whole = trips.Trip { lot: stay.lot, entry: stay.began, exit: stay.last_seen }
    expect @disputed_in(car.airline, month_of(stay.began))
      .any(it => it.0 == plate and it.1.trip == whole)
  }
}

test "a sweep isn't held to the limits, but a report is judged by the stays as filled in" {
  limits = Limits { reports_per_car: 1, stays_per_month: 1 }
  var parking = Parking {}
  for (plate, day) in [("JAN", 0), ("FEB", 40)] {
    parking.add(kites(plate), "1", report_at(day * 1_440, :exit), limits)
  }

  parking.sweep(SentSweep { lot: "north", at: Moment.epoch() + 24h, plates: ["FEB", "MAR"] }, 1)
  expect parking.count_stays_in("kite", month_of(Moment.epoch())) == 2
  in_march = report_at(70 * 1_440, :exit).sighting
  expect parking.given(kites("MAR"), in_march, limits) is none
  expect parking.given(kites("UNSWEPT"), in_march, limits) is not none
}

test "a report may be five minutes early or 366 days late, and no more" {
  for (delay, is_taken) in [
    (-5m, true),
    (-5m - 1ms, false),
    (24h * 366, true),
    (24h * 366 + 1ms, false),
  ] {
    var parking = Parking {}
    report = Report { ..report_at(0, :entry), received: Moment.epoch() + delay }
    if is_taken {
      expect parking.add(kites("A"), "1", report) succeeds
    } else {
      expect parking.add(kites("A"), "1", report) fails error.Error { status: 422, .. }
    }
  }
}

test "a report can be withdrawn, and not edited, restored or removed" {
  key = ("kite", "AB1", "1")
  var before = Parking {}
  before.reports.insert(key, report_at(0, :entry))
  var withdrawn = copy before, edited = copy before, removed = copy before
  withdrawn.reports.put(key, Report { ..report_at(0, :entry), withdrawn: Moment.epoch() })
  edited.reports.put(key, report_at(1, :entry))
  removed.reports.remove(key)
  expect withdrawn.keeps_reports_of(before) and not before.keeps_reports_of(withdrawn)
  expect not edited.keeps_reports_of(before) and not removed.keeps_reports_of(before)
}

fn change_while_stopped(change: fn(edit State)) {
  kill()
  main_host().run_function(() => {
    with saved_state.Store = database.open() {
      database.change(rules.no_caller(), (state, _) => change(edit state))
      database.close()
    }
  })

  start([])
}

// Restarts the server on stays that an older build might have saved for one of Kite's cars. That
// build kept no trips or open stays.
fn restart_with_stays(plate: Str, saved: [Stay]) {
  change_while_stopped(state => {
    replace_rows(edit state.parking.stays, ("kite", plate), saved)
    state.parking.trips.clear()
    state.parking.open_stays.clear()
  })
}

test "a stay that an older build cut short is billed in full" with scenarios {
  with_airport(() => {
    set_terms("2027-02", rented(0))
    _ = scene.report("entry", "A", "02-01T08:00")
    _ = scene.report("exit", "A", "02-01T09:00")
    began = time.parse("2027-02-01T08:00:00Z") else panic("that's a time")
    short = Stay { lot: "north", began, last_seen: began, has_entry: true, ending: :seen_again }
    restart_with_stays("A", [short])
    expect issue_bill("2027-02").int_at("due_cents") == 120
  })
}

test "a trip that was disputed under an older build is found at startup" with scenarios {
  with_airport(() => {
    set_terms("2027-02", rented(0))
    var sightings = List<Sighting>()
    for day, seen in [stays.Seen.entry, :absent, :exit] {
      _ = scene.report(seen.name, "A", "02-1{day}T08:00")
      at = time.parse("2027-02-1{day}T08:00:00Z") else panic("that's a time")
      sightings.push(Sighting { at, lot: "north", seen })
    }

    restart_with_stays("A", expected_stays(sightings))
    expect operator().get("/airlines/kite/bills").int_at("months.1.disputed_trips") == 1
  })
}

test "a trip that sweeps missed under an older build is disputed at startup" with scenarios {
  with_airport(() => {
    set_terms("2027-02", rented(0))
    _ = scene.report("entry", "A", "02-01T08:00")
    for at in ["02-02T02:00", "02-03T02:00"] { _ = scene.sweep(at, []) }
    _ = scene.report("exit", "A", "02-04T08:00")
    change_while_stopped(state => state.parking.trips.clear())
    disputed = operator().get("/airlines/kite/disputed-trips/2027-02")
    expect disputed.text_at("trips.0.missed_at") == "2027-02-02T02:00:00.000Z"
  })
}

test "at startup, a stored trip is followed through the sweeps again" with scenarios {
  with_airport(() => {
    set_terms("2027-02", rented(0))
    _ = scene.report("entry", "A", "02-01T08:00")
    _ = scene.report("exit", "A", "02-04T08:00")
    change_while_stopped(state => {
      _ = state.parking.trips.update(("kite", "A", 0), it => it.lost_at = it.trip.entry + 1h)
    })

    expect operator().get("/airlines/kite/bills").int_at("months.1.disputed_trips") == 0
  })
}

test "a sweep reaches a car that was parked under an older build" with scenarios {
  with_airport(() => {
    _ = scene.report("entry", "A", "02-01T08:00")
    at = time.parse("2027-02-01T08:00:00Z") else panic("that's a time")
    restart_with_stays("A", expected_stays([Sighting { at, lot: "north", seen: :entry }]))
    _ = scene.sweep("02-02T08:00", ["A"])
    expect operator().get("/airlines/kite/cars/A").json_at("stays.0.flags") == `["no_exit","swept"]`
  })
}

test "double reads that an older build billed are found at startup, and its bill stands"
    with scenarios {
  with_airport(() => {
    set_terms("2027-01", rent_free(0))
    for (seen, at) in [("entry", "01T08:00"), ("entry", "01T08:01"), ("exit", "02T08:00")] {
      _ = scene.report(seen, "A", "02-{at}")
    }

    change_while_stopped(state => {
      (car, february): (CarKey, YearMonth) = (("kite", "A"), YearMonth { year: 2027, month: 2 })
      replace_rows(
        edit state.parking.stays,
        car,
        expected_stays(standing(state.parking.reports, car)),
      )
      (cars, terms) = (state.stays_in("kite", february), state.terms_in("kite", february))
      period = calendar.span_of(february)
      issued = bill.issue(cars, period, terms, 0, calendar.start_of_minute(period.end))
      state.bills.insert(("kite", february, 1), issued)
    })

    expect operator().get("/airlines/kite/cars/A").int_at("stays.size") == 1
    expect operator().get("/airlines/kite/bills").text_at("months.1.status") == "outdated"
    expect issue_bill("2027-02").int_at("due_cents") == 2
    first_bill = operator().get("/airlines/kite/bills/2027-02?revision=1")
    expect first_bill.int_at("bill.total_cents") == 2_398
    expect first_bill.int_at("statement.cars.0.stays.size") == 2
  })
}

type FewWeeks = Int where 0 <= it <= 8

test "whatever stays were saved, a restart leaves those that follow from the reports" (
  drawn: List<(FewWeeks, FewWeeks, Bool, stays.Ending)>,
) with scenarios {
  set_time_limit(120s)
  new_year = time.parse("2027-01-01T00:00:00Z") else panic("that's a time")
  saved = drawn.map(((one_end, other_end, has_entry, ending)) => Stay {
    lot: "north",
    began: new_year + 168h * min(one_end, other_end),
    last_seen: new_year + 168h * max(one_end, other_end),
    has_entry,
    ending,
  })

  with_airport(() => {
    set_terms("2027-02", rented(1))
    for plate in ["A", "B"] { _ = scene.report("entry", plate, "01-08T00:00") }
    paths = [
      "/airlines/kite/cars/B", "/airlines/kite/statements/2027-02", "/lots/north/doubtful-stays",
    ]
    before = paths.map(path => operator().get(path).body)
    restart_with_stays("B", saved)
    expect paths.map(path => operator().get(path).body) == before
  })
}
