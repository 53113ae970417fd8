// Updates the stored stays and trips when a sweep is sent or withdrawn. A sweep may affect every
// car in its lot, so this reads no reports, and only the sweeps that it has to.
part of parking

// Brings the stays and trips up to date with a sweep that was just added or withdrawn.
fn Parking.catch_up_with(edit self, key: SweepKey, plates: Set<Text>) {
  claim @has_same_cars_as(old self) and identical(@sweeps, old @sweeps)

  (lot, at, _) = key
  var open = @open_stays.all_by(it => it.until).under(lot).after((lot, at)).keys()
  var ongoing = @trips_around(lot, at)

  // Leaving a plate out counts too, unless the sweep's other parts make that no news.
  if @sweeps.has_other_parts(key) {
    open.retain(((_, plate, _)) => plates.has(plate))
    ongoing.retain(((_, plate, _)) => plates.has(plate))
  }

  for way in [Way.forward, :backward] {
    for batch in open.chunks(rows_per_pass) { @refill(batch, lot, way, at) }
  }

  for batch in ongoing.chunks(rows_per_pass) { @rejudge(batch, lot, at) }
}

// The lot's trips that end after that time, and that had begun by the end of its month.
fn Parking.trips_around(self, lot: Str, at: Moment) -> List<RowKey> {
  earliest = @trips.all_by(it => it.span).under(lot).limit(1).values().first() else return []
  calendar.months_between(month_of(earliest.trip.entry), month_of(at)).flat_map(month => {
    @trips.all_by(it => it.span).under((lot, month)).after((lot, month, at)).keys()
  })
}

// Brings these trips up to date, where the lot's sweeps changed at `at`.
fn Parking.rejudge(edit self, keys: [RowKey], lot: Str, at: Moment) {
  claim @has_same_cars_as(old self) and identical(@sweeps, old @sweeps)

  rows = @trips.get_all(keys).filter(((_, it)) => it.trip.entry < at)
  earlier = rows.map(((key, it)) => (it.trip.search(key.1), it.reached()))
  found = trails.follow_again(earlier, lot, :forward, at, @sweeps)
  for (key, was) in rows {
    trail = found.get(was.trip.search(key.1)) else continue
    if trail.lost_at() != was.missed_at {
      @trips.put(key, JudgedTrip { ..was, missed_at: trail.lost_at() })
    }
  }
}

// Brings one end of each of these open stays up to date, where the lot's sweeps changed at `at`.
fn Parking.refill(edit self, keys: [RowKey], lot: Str, way: Way, at: Moment) {
  claim @has_same_cars_as(old self) and identical(@sweeps, old @sweeps)

  ends = @open_ends(keys, way).filter(it => it.search.covers(at))
  earlier = ends.map(it => (it.search, it.reached()))
  moved = @fill(ends, trails.follow_again(earlier, lot, way, at, @sweeps))
  if way is :backward { return }

  // A car's next stay, in any lot, may begin no earlier than that one now ends.
  next_keys = moved.map(((airline, plate, number)) => (airline, plate, number + 1))
  next = @open_ends(next_keys, :backward)
  _ = @fill(next, trails.follow(next.map(it => it.search), @sweeps))
}

// An end of a stay that no gate saw. `key` is that of `open`, and `stay` is as it's stored.
data OpenEnd { key: RowKey, open: OpenStay, stay: Stay, search: Search }

fn OpenEnd.reached(self) -> Moment {
  if @search.way is :forward { @stay.last_seen } else { @stay.began }
}

// Each key is that of an open stay, if its car has that many.
fn Parking.open_ends(self, keys: [RowKey], way: Way) -> List<OpenEnd> {
  keys.filter_map(key => {
    open = try @open_stays.get(key)
    (airline, plate, _) = key
    previous = @stays.get((airline, plate, open.position - 1))?.last_seen
    search = try open.search(way, plate, previous)
    stay = @stays.get((airline, plate, open.position))
      else panic("an open stay is one of its car's stays")
    OpenEnd { key, open, stay, search }
  })
}

// Fills in each of the ends that has a trail, and returns the keys of those that changed.
fn Parking.fill(edit self, ends: [OpenEnd], found: Trails) -> List<RowKey> {
  var changed = List<RowKey>()
  for OpenEnd { key, open, stay, search } in ends {
    var filled = stay
    open.fill(edit filled, search.way, found.get(search) else continue)
    if filled == stay { continue }
    @stays.put((key.0, key.1, open.position), filled)
    changed.push(key)
  }

  changed
}
