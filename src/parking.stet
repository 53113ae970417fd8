// What has been reported about each car and each lot, and the stays and trips that follow from it.
// The tables are private, so those are rebuilt whenever the reports or the sweeps change.
import error
import time { YearMonth }
import server/store
import ./calendar { month_of }
import ./doubles
import ./doubts
import ./gaps { OpenStay, SeenCar }
import ./lookups
import ./names { Plate }
import ./stays { Sighting, Stay }
import ./sweep { Sweep, SweepKey, Sweeps, Way }
import ./trails { Search, Trails }
import ./trips { JudgedTrip }

// How far a gate's clock may run ahead, and how late it may report. A time outside these comes from
// a wrong clock, and could bill a car for years.
const max_ahead = 5m
const max_delay = 24h * 366

// One pass over the sweeps serves about this many rows, which are held in memory meanwhile.
const rows_per_pass = 50_000

// These keep the work of one request small enough to finish.
pub data Limits {
  reports_per_car: Size = 10_000,
  stays_per_month: Size = 50_000,  // for one airline
}

pub data Car { airline: Text, plate: Plate }

// `by` is the id of the key that sent it. A report that was withdrawn is kept, so that an earlier
// bill can still be explained, and so that it doesn't count again if its gate repeats it.
pub data Report { sighting: Sighting, by: Text, received: Moment, withdrawn: Moment? = none }

// the airline and the plate
pub type CarKey = (Text, Text)

// the airline, the plate, and the position among the car's stays, open stays or trips
pub type RowKey = (Text, Text, Int)

data StayIndexes {
  parked: store.Index<Text>,                     // by airline
  parked_in: store.Index<Text>,                  // by lot
  ended: store.Index<(Text, YearMonth)>,         // by airline, and each month that the stay touches
  parked_since: store.Index<(Text, YearMonth)>,  // by airline and first month
}

StayIndexes is store.Indexes<RowKey, Stay> {
  fn add_keys(edit self, key: RowKey, stay: Stay) {
    claim every airline: Text {
      @parked.has(airline)
        == ((old @parked).has(airline) or (airline == key.0 and stay.ending is :still_parked))
    }

    claim every entry: (Text, YearMonth) {
      @ended.has(entry)
        == ((old @ended).has(entry)
          or (entry.0 == key.0 and stay.ending is not :still_parked and touches(stay, entry.1)))
    }

    if stay.ending is :still_parked {
      @parked.add(key.0)
      @parked_in.add(stay.lot)
      @parked_since.add((key.0, month_of(stay.began)))
      return
    }

    months = calendar.months_between(month_of(stay.began), month_of(stay.last_seen))
    for done, month in months {
      invariant every entry: (Text, YearMonth) {
        @ended.has(entry)
          == ((old @ended).has(entry) or (entry.0 == key.0 and months[..done].has(entry.1)))
      }

      @ended.add((key.0, month))
    }
  }
}

data TripIndexes {
  disputed: store.Index<(Text, YearMonth)>,      // by airline, and each month that the trip touches
  span: store.Index<(Text, YearMonth, Moment)>,  // by lot, first month and exit
}

TripIndexes is store.Indexes<RowKey, JudgedTrip> {
  fn add_keys(edit self, key: RowKey, judged: JudgedTrip) {
    claim every entry: (Text, YearMonth) {
      @disputed.has(entry)
        == ((old @disputed).has(entry) or is_listed((key, judged), entry.0, entry.1))
    }

    trip = judged.trip
    @span.add((trip.lot, month_of(trip.entry), trip.exit))
    if not judged.is_disputed() { return }

    months = calendar.months_between(month_of(trip.entry), month_of(trip.exit))
    for done, month in months {
      invariant every entry: (Text, YearMonth) {
        @disputed.has(entry)
          == ((old @disputed).has(entry) or (entry.0 == key.0 and months[..done].has(entry.1)))
      }

      @disputed.add((key.0, month))
    }
  }
}

data OpenIndexes {
  until: store.Index<(Text, Moment)>,  // by lot, and the time from which no sweep affects the stay
}

OpenIndexes is store.Indexes<RowKey, OpenStay> {
  fn add_keys(edit self, _key: RowKey, open: OpenStay) {
    @until.add((open.reported.lot, open.open_until()))
  }
}

pub type Parking {
  reports: store.Table<(Text, Text, Text), Report> = store.Table(),  // by airline, plate and id
  stays: store.Table<RowKey, Stay, store.InMemory, StayIndexes> = store.Table(),

  // These are kept so that listing a month needn't read every report and sweep. A late sweep may
  // dispute any trip, so they're all here.
  trips: store.Table<RowKey, JudgedTrip, store.InMemory, TripIndexes> = store.Table(),

  pub readonly sweeps: Sweeps = Sweeps(),

  // These are kept so that a sweep needn't read every report of the thousands of cars in its lot.
  open_stays: store.Table<RowKey, OpenStay, store.InMemory, OpenIndexes> = store.Table(),
}

pub Parking is store.Tables { removed = ["disputed_trips"] }

pub fn Parking.new() -> Parking { Parking {} }

fn Car.key(self) -> CarKey { (@airline, "{@plate}") }

// Returns each report with its id, in the order that they arrived.
pub fn Parking.reports_of(self, car: Car) -> List<(Text, Report)> {
  claim every (id, report) in result { @reports.row((car.airline, "{car.plate}", id)) == report }

  @reports.all().under(car.key()).to_list().map((((_, _, id), report)) => (id, report))
}

pub fn Parking.stays_of(self, car: Car) -> List<Stay> {
  claim every stay in result {
    any (key, stored) in @stays.entries() { (key.0, key.1) == car.key() and stored == stay }
  }

  @stays.all().under(car.key()).values()
}

// Returns the airline's stays that are at least partly in the month, each with its plate.
pub fn Parking.stays_in(self, airline: Str, month: YearMonth) -> List<(Text, Stay)> {
  // The indexes find what a search of the whole table would: each stay once, and no other
  // airline's.
  claim is_permutation(result, @search(airline, month).map(row => (row.0.1, row.1)))

  ended = @stays.all_with_key(it => it.ended, (airline, month)).to_list()
  parked = @stays
    .all_with_key(it => it.parked, airline)
    .to_list()
    .filter(((_, stay)) => month_of(stay.began) <= month)

  prove every (key, stay) in @stays.entries() {
    if is_wanted((key, stay), airline, month) {
      if stay.ending is :still_parked {
        @stays.rows_with(it => it.parked, airline).has(key) and parked.has((key, stay))
      } else {
        @stays.rows_with(it => it.ended, (airline, month)).has(key) and ended.has((key, stay))
      }
    }
  }

  prove every row in ended {
    @stays.entries().has(row)
      and is_wanted(row, airline, month)
      and row.1.ending is not :still_parked
  }

  prove every row in parked {
    @stays.entries().has(row) and is_wanted(row, airline, month) and row.1.ending is :still_parked
  }

  proof lookups.finds_each_once(
    ended + parked,
    @stays.entries(),
    row => is_wanted(row, airline, month),
  )

  (ended + parked).map((((_, plate, _), stay)) => (plate, stay))
}

pub spec fn Parking.search(self, airline: Str, month: YearMonth) -> [(RowKey, Stay)] {
  @stays.entries().filter(row => is_wanted(row, airline, month))
}

spec fn is_wanted(row: (RowKey, Stay), airline: Str, month: YearMonth) -> Bool {
  row.0.0 == airline and touches(row.1, month)
}

spec fn touches(stay: Stay, month: YearMonth) -> Bool {
  month_of(stay.began) <= month
    and (stay.ending is :still_parked or month <= month_of(stay.last_seen))
}

// Returns the stays of the cars that should be in the lot, each with its airline and plate.
pub fn Parking.parked_in(self, lot: Str) -> List<(Text, Text, Stay)> {
  @stays
    .all_with_key(it => it.parked_in, lot)
    .to_list()
    .map((((airline, plate, _), stay)) => (airline, plate, stay))
}

// Returns the airline's disputed trips that are at least partly in the month, each with its plate.
pub fn Parking.disputed_in(self, airline: Str, month: YearMonth) -> List<(Text, JudgedTrip)> {
  claim is_permutation(
    result,
    @trips.entries().filter(row => is_listed(row, airline, month)).map(row => (row.0.1, row.1)),
  )

  rows = @trips.all_with_key(it => it.disputed, (airline, month)).to_list()

  proof lookups.finds_each_once(rows, @trips.entries(), row => is_listed(row, airline, month))
  rows.map((((_, plate, _), trip)) => (plate, trip))
}

spec fn is_listed(row: (RowKey, JudgedTrip), airline: Str, month: YearMonth) -> Bool {
  JudgedTrip { trip, is_contradicted, missed_at } = row.1
  row.0.0 == airline
    and (is_contradicted or missed_at is not none)
    and month_of(trip.entry) <= month <= month_of(trip.exit)
}

pub fn Parking.count_disputed_in(self, airline: Str, month: YearMonth) -> Int {
  @trips.count_by(it => it.disputed, (airline, month))
}

// Returns the id of the report of this very sighting, if there has been one.
pub fn Parking.find(self, car: Car, sighting: Sighting) -> Text? {
  claim if result is some(id) {
    @reports.row((car.airline, "{car.plate}", id))?.sighting == sighting
  } else {
    every (key, report) in @reports.entries() {
      (key.0, key.1) != car.key() or report.sighting != sighting
    }
  }

  for row in @reports.all().under(car.key()) {
    if row.value().sighting == sighting { return row.key().2 }
  }

  none
}

// `id` has to be new. A failure may leave the report added, so let it fail the whole change.
pub fn Parking.add(edit self, car: Car, id: Str, report: Report, limits: Limits = Limits {}) {
  require not @reports.has((car.airline, car.plate.text(), id))
  claim if succeeds { @reports.row((car.airline, "{car.plate}", id)) == report }
  claim if succeeds {
    @reports.differs_only_at(old @reports, (car.airline, "{car.plate}", id))
  }

  claim if succeeds {
    @has_stays_from(old self, car.key(), gaps.rebuild([@seen(car.key())], @sweeps)[0].stays)
  }

  claim if succeeds {
    @has_trips_from(old self, car.key(), trips.judge(@counted(car.key())))
  }

  check_time(report.sighting.at, report.received)
  before = @stays_of(car)
  @reports.insert((car.airline, "{car.plate}", id), report)
  @rebuild([car.key()], :new_trips)
  after = @stays_of(car)

  // A stay can always be settled, or a car at its limit would hold up its airline's bills.
  if @reports.count_under(car.key()) > limits.reports_per_car
      and not doubts.settles_a_stay(report.sighting.seen, before, after) {
    fail error.conflict("That car has too many reports.", code: "too_many_reports")
  }

  fuller = months_with_more(before, after, month_of(report.received + max_ahead))
  if fuller.any(month => @count_stays_in(car.airline, month) > limits.stays_per_month) {
    fail error.conflict("That airline has too many stays in a month.", code: "too_many_stays")
  }
}

fn check_time(at: Moment, received: Moment) {
  if at > received + max_ahead {
    fail error.new(422, "That time is in the future.", code: "in_the_future")
  }

  if at < received - max_delay {
    fail error.new(422, "That time is over a year ago.", code: "too_old")
  }
}

// Fails with 404 if the car has no such report.
pub fn Parking.withdraw(edit self, car: Car, id: Str, now: Moment) {
  claim fails == ((old @reports).row((car.airline, "{car.plate}", id)) is none)
  claim if succeeds {
    @reports.differs_only_at(old @reports, (car.airline, "{car.plate}", id))
  }

  claim if succeeds {
    @reports.row((car.airline, "{car.plate}", id))?.withdrawn is not none
  }

  claim if succeeds {
    @has_stays_from(old self, car.key(), gaps.rebuild([@seen(car.key())], @sweeps)[0].stays)
  }

  claim if succeeds {
    @has_trips_from(old self, car.key(), trips.judge(@counted(car.key())))
  }

  is_found = @reports.update((car.airline, "{car.plate}", id), report => {
    report.withdrawn = report.withdrawn else now
  })

  if not is_found { fail error.not_found() }
  @rebuild([car.key()], :new_trips)
}

// The key's id has to be new.
pub fn Parking.add_sweep(edit self, key: SweepKey, sweep: Sweep) {
  claim @has_same_cars_as(old self)

  check_time(key.1, sweep.received)
  @sweeps.add(key, sweep)
  @catch_up_with(key, sweep.plates)
}

// Fails with 404 if the lot has no such sweep.
pub fn Parking.withdraw_sweep(edit self, lot: Str, id: Str, now: Moment) {
  claim @has_same_cars_as(old self)

  (key, sweep) = @sweeps.withdraw(lot, id, now)
  @catch_up_with(key, sweep.plates)
}

// Brings the stays and trips up to date with a sweep that was just added or withdrawn.
fn Parking.catch_up_with(edit self, key: SweepKey, plates: Set<Text>) {
  claim @has_same_cars_as(old self) and identical(@sweeps, old @sweeps)

  (lot, at, _) = key
  var open = @open_stays.all_by(it => it.until).under(lot).after((lot, at)).keys()
  var ongoing = @trips_around(lot, at)

  // Leaving a plate out counts too, unless the sweep's other parts make that no news.
  if @sweeps.has_other_parts(key) {
    open.retain(((_, plate, _)) => plates.has(plate))
    ongoing.retain(((_, plate, _)) => plates.has(plate))
  }

  for way in [Way.forward, :backward] {
    for batch in open.chunks(rows_per_pass) { @refill(batch, lot, way, at) }
  }

  for batch in ongoing.chunks(rows_per_pass) { @rejudge(batch, lot, at) }
}

// The lot's trips that end after that time, and that had begun by the end of its month.
fn Parking.trips_around(self, lot: Str, at: Moment) -> List<RowKey> {
  earliest = @trips.all_by(it => it.span).under(lot).limit(1).values().first() else return []
  calendar.months_between(month_of(earliest.trip.entry), month_of(at)).flat_map(month => {
    @trips.all_by(it => it.span).under((lot, month)).after((lot, month, at)).keys()
  })
}

// Brings these trips up to date, where the lot's sweeps changed at `at`.
fn Parking.rejudge(edit self, keys: [RowKey], lot: Str, at: Moment) {
  claim @has_same_cars_as(old self) and identical(@sweeps, old @sweeps)

  rows = @trips.get_all(keys).filter(((_, it)) => it.trip.entry < at)
  earlier = rows.map(((key, it)) => (it.trip.search(key.1), it.reached()))
  found = trails.follow_again(earlier, lot, :forward, at, @sweeps)
  for (key, was) in rows {
    trail = found.get(was.trip.search(key.1)) else continue
    if trail.lost_at() != was.missed_at {
      @trips.put(key, JudgedTrip { ..was, missed_at: trail.lost_at() })
    }
  }
}

// Brings one end of each of these open stays up to date, where the lot's sweeps changed at `at`.
fn Parking.refill(edit self, keys: [RowKey], lot: Str, way: Way, at: Moment) {
  claim @has_same_cars_as(old self) and identical(@sweeps, old @sweeps)

  ends = @open_ends(keys, way).filter(it => it.search.covers(at))
  earlier = ends.map(it => (it.search, it.reached()))
  moved = @fill(ends, trails.follow_again(earlier, lot, way, at, @sweeps))
  if way is :backward { return }

  // A car's next stay, in any lot, may begin no earlier than that one now ends.
  next_keys = moved.map(((airline, plate, number)) => (airline, plate, number + 1))
  next = @open_ends(next_keys, :backward)
  _ = @fill(next, trails.follow(next.map(it => it.search), @sweeps))
}

// An end of a stay that no gate saw. `key` is that of `open`, and `stay` is as it's stored.
data OpenEnd { key: RowKey, open: OpenStay, stay: Stay, search: Search }

fn OpenEnd.reached(self) -> Moment {
  if @search.way is :forward { @stay.last_seen } else { @stay.began }
}

// Each key is that of an open stay, if its car has that many.
fn Parking.open_ends(self, keys: [RowKey], way: Way) -> List<OpenEnd> {
  keys.filter_map(key => {
    open = try @open_stays.get(key)
    (airline, plate, _) = key
    previous = @stays.get((airline, plate, open.position - 1))?.last_seen
    search = try open.search(way, plate, previous)
    stay = @stays.get((airline, plate, open.position))
      else panic("an open stay is one of its car's stays")
    OpenEnd { key, open, stay, search }
  })
}

// Fills in each of the ends that has a trail, and returns the keys of those that changed.
fn Parking.fill(edit self, ends: [OpenEnd], found: Trails) -> List<RowKey> {
  var changed = List<RowKey>()
  for OpenEnd { key, open, stay, search } in ends {
    var filled = stay
    open.fill(edit filled, search.way, found.get(search) else continue)
    if filled == stay { continue }
    @stays.put((key.0, key.1, open.position), filled)
    changed.push(key)
  }

  changed
}

pub fn Parking.keeps_reports_of(self, before: Parking) -> Bool {
  @reports.all_changes(before.reports, (_, old_report, new_report) => {
    was = old_report else return true
    was.withdrawn is none and new_report == Report { ..was, withdrawn: new_report?.withdrawn }
  })
}

// The months in which a car has more stays than it had. A parked car's stay runs through `latest`.
fn months_with_more(before: [Stay], after: [Stay], latest: YearMonth) -> List<YearMonth> {
  var same = 0
  while same < before.size and after.get(same) == before[same] { same += 1 }
  had = before[same..].flat_map(stay => months_of(stay, latest))
  now_has = after[same..].flat_map(stay => months_of(stay, latest))
  Set.of(now_has)
    .keys()
    .filter(month => now_has.count(it => it == month) > had.count(it => it == month))
}

fn months_of(stay: Stay, latest: YearMonth) -> List<YearMonth> {
  last = if stay.ending is :still_parked { latest } else { month_of(stay.last_seen) }
  calendar.months_between(month_of(stay.began), last)
}

// This reads no rows, since every other writer waits for it.
fn Parking.count_stays_in(self, airline: Str, month: YearMonth) -> Int {
  parked = @stays.all_by(it => it.parked_since).under(airline).through((airline, month)).count()
  parked + @stays.count_by(it => it.ended, (airline, month))
}

// The sightings of the car that haven't been withdrawn.
fn Parking.standing(self, car: CarKey) -> List<Sighting> {
  claim every sighting in result {
    any (key, report) in @reports.entries() {
      (key.0, key.1) == car and report.withdrawn is none and report.sighting == sighting
    }
  }

  claim every (key, report) in @reports.entries() {
    if (key.0, key.1) == car and report.withdrawn is none { result.has(report.sighting) }
  }

  reports = @reports.all().under(car).values()
  reports.filter(it => it.withdrawn is none).map(it => it.sighting)
}

// The same sightings, each with the id of its report.
fn Parking.standing_reports(self, car: CarKey) -> List<(Text, Sighting)> {
  rows = @reports.all().under(car).to_list().filter(((_, report)) => report.withdrawn is none)
  rows.map((((_, _, id), report)) => (id, report.sighting))
}

// The standing sightings that aren't double reads. The stays and disputed trips follow from these.
fn Parking.counted(self, car: CarKey) -> List<Sighting> {
  claim doubles.has_no_doubles(result) and every it in result { @standing(car).has(it) }
  claim every it in @standing(car) {
    result.has(it) or any first in result { doubles.is_double_of(it, first, result) }
  }

  doubles.read(@standing(car)).counted
}

// The same sightings, each with the id of its report.
pub fn Parking.counted_reports(self, car: CarKey) -> List<(Text, Sighting)> {
  var reports = @standing_reports(car)
  double_of = doubles.read(reports.map(((_, sighting)) => sighting)).double_of
  reports.retain(((_, sighting)) => not double_of.has(sighting))
  reports
}

// Returns the id of each of the car's double reads, with that of the event that counts for it.
pub fn Parking.double_reads(self, car: Car) -> Map<Text, Text> {
  ids = Map.of(@standing_reports(car.key()), ((id, sighting)) => (sighting, id))
  var found = Map<Text, Text>()
  for double, first in doubles.read(ids.keys()).double_of {
    (some(id), some(first_id)) = (ids.get(double), ids.get(first)) else panic("both were reported")
    found[id] = first_id
  }

  found
}

fn Parking.seen(self, car: CarKey) -> SeenCar { SeenCar { plate: car.1, sightings: @counted(car) } }

// Which of a car's trips to follow through the sweeps.
pub type Following =
  | new_trips  // after a report, since a gate may be waiting, and the car may have years of trips
  | all_trips  // at startup, since an older build may have stored them

// Works out the cars' rows afresh, and stores them. A report and startup both go through this.
pub fn Parking.rebuild(edit self, cars: [CarKey], following: Following) {
  claim every car in cars {
    any rows in (old self).rows_for(cars, following) {
      @has_stays(car, rows.stays)
        and gaps.are_filled_from(rows.stays, stays.rebuild(@counted(car)), @seen(car), @sweeps)
    }
  }

  for rows in @rows_for(cars, following) {
    replace_rows(edit @stays, rows.car, rows.stays)
    replace_rows(edit @open_stays, rows.car, rows.open)
    replace_rows(edit @trips, rows.car, rows.trips)
  }
}

// The rows that follow from a car's reports and from the sweeps.
data CarRows { car: CarKey, stays: List<Stay>, open: List<OpenStay>, trips: List<JudgedTrip> }

fn Parking.rows_for(self, cars: [CarKey], following: Following) -> List<CarRows> {
  seen = cars.map(car => @seen(car))
  drafts = List.filled_by(cars.size, i => trips.Draft {
    plate: seen[i].plate,
    trips: trips.judge(seen[i].sightings),
    known: @known_trips(cars[i], following),
  })

  found = trails.follow(drafts.flat_map(it => it.searches()), @sweeps)
  var rows = List<CarRows>()
  for i, filled in take gaps.rebuild(seen, @sweeps) {
    rows.push(CarRows {
      car: cars[i],
      stays: filled.stays,
      open: filled.open,
      trips: drafts[i].judged(found),
    })
  }

  rows
}

// The stored trips that won't be followed again, each with its `missed_at`.
fn Parking.known_trips(self, car: CarKey, following: Following) -> Map<trips.Trip, Moment?> {
  match following {
    :new_trips => Map.of(@trips.all().under(car).values(), it => (it.trip, it.missed_at))
    :all_trips => Map()
  }
}

// Returns the cars that were last rebuilt by a build that read their reports differently. They come
// in batches, each small enough to rebuild in one change.
pub fn Parking.stale_cars(self) -> List<List<CarKey>> {
  @cars_in_batches()
    .map(cars => @rows_for(cars, :all_trips).filter(it => not @has_rows(it)).map(it => it.car))
    .filter(stale => not stale.is_empty())
}

// A batch is sized by its reports, since a car may have thousands.
fn Parking.cars_in_batches(self) -> List<List<CarKey>> {
  var cars = Set<CarKey>(), batches = Map<Int, List<CarKey>>(), reports_read = 0
  for row in @reports.all() {
    (airline, plate, _) = row.key()
    if cars.add((airline, plate)) {
      batches.get_or_insert(reports_read / rows_per_pass, []).push((airline, plate))
    }

    reports_read += 1
  }

  batches.values()
}

fn Parking.has_rows(self, rows: CarRows) -> Bool {
  @stays.all().under(rows.car).values() == rows.stays
    and @open_stays.all().under(rows.car).values() == rows.open
    and @trips.all().under(rows.car).values() == rows.trips
}

// Only writes the rows that differ.
fn replace_rows<T: Copy + Owned + Equal, By: store.Indexes<RowKey, T>>(
  edit rows: store.Table<RowKey, T, store.InMemory, By>,
  car: CarKey,
  rebuilt: [T],
) {
  claim every key: RowKey {
    rows.row(key) == if (key.0, key.1) == car { rebuilt.get(key.2) } else { (old rows).row(key) }
  }

  spare = rows.all().under(car).keys().filter(key => not (0 <= key.2 < rebuilt.size))
  prove every key: RowKey {
    if rows.row(key) is not none and (key.0, key.1) == car and not (0 <= key.2 < rebuilt.size) {
      spare.has(key)
    }
  }

  for done, extra in spare {
    invariant every key: RowKey {
      rows.row(key) == if spare[..done].has(key) { none } else { (old rows).row(key) }
    }

    rows.remove(extra)
  }

  for position, row in rebuilt {
    invariant every key: RowKey {
      if (key.0, key.1) != car {
        rows.row(key) == (old rows).row(key)
      } else if not (position <= key.2 < rebuilt.size) {
        rows.row(key) == rebuilt.get(key.2)
      }
    }

    place = (car.0, car.1, position)
    if rows.get(place) != row { rows.put(place, row) }
  }
}

spec fn Parking.has_stays(self, car: CarKey, rebuilt: [Stay]) -> Bool {
  every key: RowKey {
    if (key.0, key.1) == car { @stays.row(key) == rebuilt.get(key.2) }
  }
}

// The car's stored stays are just these, and every other car's are as they were.
spec fn Parking.has_stays_from(self, before: Parking, car: CarKey, rebuilt: [Stay]) -> Bool {
  every key: RowKey {
    @stays.row(key)
      == if (key.0, key.1) == car { rebuilt.get(key.2) } else { before.stays.row(key) }
  }
}

// The same, for its trips and which of them a sighting disputes.
spec fn Parking.has_trips_from(self, before: Parking, car: CarKey, rebuilt: [JudgedTrip]) -> Bool {
  every key: RowKey {
    if (key.0, key.1) == car {
      are_alike(@trips.row(key), rebuilt.get(key.2))
    } else {
      @trips.row(key) == before.trips.row(key)
    }
  }
}

// They differ at most in what the sweeps say.
spec fn are_alike(one: JudgedTrip?, other: JudgedTrip?) -> Bool {
  one?.trip == other?.trip and one?.is_contradicted == other?.is_contradicted
}

// No stay or trip was added or removed, and no report changed, nor which trips the reports dispute.
spec fn Parking.has_same_cars_as(self, before: Parking) -> Bool {
  identical(@reports, before.reports)
    and (every key: RowKey { are_alike(@trips.row(key), before.trips.row(key)) })
    and every key: RowKey { (@stays.row(key) is none) == (before.stays.row(key) is none) }
}
