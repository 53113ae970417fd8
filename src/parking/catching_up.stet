// Updates the stored stays and trips when a sweep is sent or withdrawn. A sweep may affect every
// car in its lot, so this reads no reports, and only the sweeps that it has to.
part of parking

// Brings the stays and trips up to date with a sweep that was just added or withdrawn.
fn Parking.catch_up_with(edit self, key: SweepKey, plates: Set<Text>) {
  claim @has_same_cars_as(old self) and identical(@sweeps, old @sweeps)

  (lot, at, _) = key
  var open = @open_stays.all_by(it => it.until).under(lot).after((lot, at)).keys()
  var ongoing = @trips_around(lot, at)

  // Leaving a plate out counts too, unless the sweep's other parts make that no news.
  if @sweeps.has_other_parts(key) {
    open.retain(((_, plate, _)) => plates.has(plate))
    ongoing.retain(((_, plate, _)) => plates.has(plate))
  }

  for way in [Way.forward, :backward] {
    for batch in open.chunks(rows_per_pass) { @refill(batch, lot, way, at) }
  }

  for batch in ongoing.chunks(rows_per_pass) { @rejudge(batch, lot, at) }
}

// The lot's trips that end after that time, and that had begun by the end of its month.
fn Parking.trips_around(self, lot: Str, at: Moment) -> List<RowKey> {
  earliest = @trips.all_by(it => it.span).under(lot).limit(1).values().first() else return []
  calendar.months_between(month_of(earliest.trip.entry), month_of(at)).flat_map(month => {
    @trips.all_by(it => it.span).under((lot, month)).after((lot, month, at)).keys()
  })
}

// Brings these trips up to date, where the lot's sweeps changed at `at`.
fn Parking.rejudge(edit self, keys: [RowKey], lot: Str, at: Moment) {
  claim @has_same_cars_as(old self) and identical(@sweeps, old @sweeps)

  rows = @trips.get_all(keys).filter(((_, it)) => it.trip.entry < at)
  earlier = rows.map(((key, it)) => (it.trip.search(key.1), it.followed_until()))
  found = trails.follow_again(earlier, lot, :forward, at, @sweeps)
  for (key, was) in rows {
    trail = found.get(was.trip.search(key.1)) else continue
    if trail.lost_at() != was.lost_at {
      @trips.put(key, JudgedTrip { ..was, lost_at: trail.lost_at() })
    }
  }
}

// Brings one end of each of these open stays up to date, where the lot's sweeps changed at `at`.
fn Parking.refill(edit self, keys: [RowKey], lot: Str, way: Way, at: Moment) {
  claim @has_same_cars_as(old self) and identical(@sweeps, old @sweeps)

  ends = @stored_ends(keys, way).filter(((_, end)) => end.search.covers(at))
  earlier = ends.map(((_, end)) => (end.search, end.reached()))
  moved = @store_filled(ends, trails.follow_again(earlier, lot, way, at, @sweeps))
  if way is :backward { return }

  // A car's next stay, in any lot, may begin no earlier than that one now ends.
  next_keys = moved.map(((airline, plate, number)) => (airline, plate, number + 1))
  next = @stored_ends(next_keys, :backward)
  _ = @store_filled(next, trails.follow(next.map(((_, end)) => end.search), @sweeps))
}

// Each key is that of an open stay, if its car has that many. Each end comes with its key.
fn Parking.stored_ends(self, keys: [RowKey], way: Way) -> List<(RowKey, OpenEnd)> {
  keys.filter_map(key => {
    (airline, plate, _) = key
    open = try @open_stays.get(key)
    (key, try open.end(way, plate, position => @stays.get((airline, plate, position))))
  })
}

// Stores each stay that a trail changes, and returns the keys of those ends.
fn Parking.store_filled(edit self, ends: [(RowKey, OpenEnd)], found: Trails) -> List<RowKey> {
  var changed = List<RowKey>()
  for (key, end) in ends {
    filled = end.filled(found.get(end.search) else continue)
    if filled == end.stay { continue }
    @stays.put((key.0, key.1, end.open.position), filled)
    changed.push(key)
  }

  changed
}
