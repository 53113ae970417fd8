// The lots' sweeps. Each lists the plates that an attendant saw in a lot at one time.
import error
import time { YearMonth }
import server/store
import ./calendar { start_of_minute }

// `by` is the id of the key that sent it. Like a report, it's kept when it's withdrawn.
pub data Sweep { plates: Set<Text>, by: Text, received: Moment, withdrawn: Moment? = none }

// the lot, the time and the id
pub type SweepKey = (Text, Moment, Text)

data SweepIndexes { id: store.Index<Text> }

SweepIndexes is store.Indexes<SweepKey, Sweep> {
  fn add_keys(edit self, key: SweepKey, _sweep: Sweep) { @id.add_unique(key.2) }
}

pub type Sweeps { rows: store.Table<SweepKey, Sweep, store.InMemory, SweepIndexes> = store.Table() }

pub Sweeps is store.Tables

pub fn Sweeps.new() -> Sweeps { Sweeps {} }

// Returns the id of the sweep with just these plates, if there has been one.
pub fn Sweeps.find(self, lot: Str, at: Moment, plates: Set<Text>) -> Text? {
  claim if result is some(id) {
    @rows.row((lot, at, id))?.plates == plates
  } else {
    every (key, sweep) in @rows.entries() { (key.0, key.1) != (lot, at) or sweep.plates != plates }
  }

  for row in @rows.all().under((lot, at)) {
    if row.read(it => it.plates == plates) { return row.key().2 }
  }

  none
}

// Describes up to `limit` of the lot's standing sweeps in the month, by time and then arrival, that
// follow `after`. They may have many plates, so they're read in place.
pub fn Sweeps.map_month<T: Owned>(
  self,
  lot: Str,
  month: YearMonth,
  after: SweepKey?,
  limit: Size,
  describe: fn(SweepKey, Sweep) -> T,
) -> List<T> {
  span = calendar.span_of(month)
  var rows =
    @rows.all().from((lot, start_of_minute(span.start))).before((lot, start_of_minute(span.end)))
  if after is some(key) { rows = rows.after(key) }
  var described = List<T>()
  for row in take rows {
    if described.size == limit { break }
    row.read(it => if it.withdrawn is none { described.push(describe(row.key(), it)) })
  }

  described
}

// Returns the sweep, even if it's withdrawn, or fails with 404 if the lot has no such sweep.
pub fn Sweeps.get(self, lot: Str, id: Str) -> (SweepKey, Sweep) {
  (key, sweep) = error.found(@rows.find(it => it.id, id))
  if key.0 != lot { fail error.not_found() }
  (key, sweep)
}

// The key's id has to be new.
pub fn Sweeps.add(edit self, key: SweepKey, take sweep: Sweep) { @rows.insert(key, sweep) }

// Returns the sweep, or fails with 404 if the lot has no such sweep.
pub fn Sweeps.withdraw(edit self, lot: Str, id: Str, now: Moment) -> (SweepKey, Sweep) {
  var (key, sweep) = @get(lot, id)
  sweep.withdrawn = sweep.withdrawn else now
  @rows.put(key, sweep)
  (key, sweep)
}

// Whether another standing sweep has the same lot and time.
pub fn Sweeps.has_other_parts(self, key: SweepKey) -> Bool {
  @rows.all().under((key.0, key.1)).any(row => {
    row.key().2 != key.2 and row.read(it => it.withdrawn is none)
  })
}

// A direction in time.
pub type Way = forward | backward

pub fn Way.opposite(self) -> Way {
  if self is :forward { :backward } else { :forward }
}

// Whether `one` comes strictly before `other`, going this way.
pub fn Way.leads(self, one: Moment, other: Moment) -> Bool {
  if self is :forward { one < other } else { one > other }
}

// The time of the lot's first standing sweep strictly beyond `at`.
pub fn Sweeps.next_time(self, lot: Str, at: Moment, way: Way) -> Moment? {
  in_lot = @rows.all().under(lot)
  rows = if way is :forward { in_lot.after((lot, at)) } else { in_lot.before((lot, at)).reversed() }
  for row in rows {
    if row.read(it => it.withdrawn is none) { return row.key().1 }
  }

  none
}

// Says of each of the map's plates, in its order, whether the lot's sweep at that time lists it. It
// copies no sweep, since a gate event may be waiting.
pub fn Sweeps.lists_each<T>(self, plates: Map<Text, T>, lot: Str, at: Moment) -> List<Bool> {
  claim result.size == plates.size
  claim every place, is_listed in result {
    if is_listed { @lists(plates.key_at(place), lot, at) }
  }

  var listed = List.filled(plates.size, false)
  for row in @rows.all().under((lot, at)) {
    invariant listed.size == plates.size and every place, is_listed in listed {
      if is_listed { @lists(plates.key_at(place), lot, at) }
    }

    if not listed.has(false) { break }
    if row.read(it => it.withdrawn is not none) { continue }
    prove row.key().0 == lot and row.key().1 == at
    prove @rows.entries().has((row.key(), row.value()))
    prove every place in 0..plates.size {
      if row.value().plates.has(plates.key_at(place)) { @lists(plates.key_at(place), lot, at) }
    }

    row.read(part => part.mark(plates, edit listed))
  }

  listed
}

// Marks the plates that it lists. This goes through whichever are fewer, those or its own.
fn Sweep.mark<T>(self, plates: Map<Text, T>, edit listed: List<Bool>) {
  require listed.size == plates.size
  claim listed.size == plates.size and every place, is_listed in listed {
    if is_listed { (old listed)[place] or @plates.has(plates.key_at(place)) }
  }

  if plates.size < @plates.size {
    for place in 0..plates.size {
      if not listed[place] and @plates.has(plates.key_at(place)) { listed[place] = true }
    }
  } else {
    for plate in @plates {
      if plates.position(plate) is some(place) { listed[place] = true }
    }
  }
}

pub spec fn Sweeps.lists(self, plate: Str, lot: Str, at: Moment) -> Bool {
  any (key, sweep) in @rows.entries() {
    key.0 == lot and key.1 == at and sweep.withdrawn is none and sweep.plates.has(plate)
  }
}

pub fn Sweeps.keeps_all_of(self, before: Sweeps) -> Bool {
  @rows.all_changes(before.rows, (_, old_sweep, new_sweep) => {
    was = old_sweep else return true
    was.withdrawn is none and new_sweep == Sweep { ..was, withdrawn: new_sweep?.withdrawn }
  })
}
