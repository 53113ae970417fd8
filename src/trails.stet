// Follows plates through their lots' sweeps, until two sweeps in a row leave them out. A large
// lot's sweeps list millions of plates, so all of the plates that are wanted are followed in one
// pass.
import ./sweep { Sweeps, Way }

// A plate to follow through the lot's sweeps that are strictly between `start` and any `end`.
pub data Search { plate: Text, lot: Text, way: Way, start: Moment, end: Moment? }

pub fn Search.covers(self, at: Moment) -> Bool {
  @way.leads(@start, at) and not (@end is some(end) and not @way.leads(at, end))
}

// `reached` is the last sweep that listed the plate, or else the search's start. `missed_at` is the
// sweep after that, if any, and the plate is lost if the next one left it out too.
pub data Trail { reached: Moment, missed_at: Moment? = none, is_lost: Bool = false }

pub fn Trail.lost_at(self) -> Moment? {
  if @is_lost { @missed_at } else { none }
}

fn Trail.pass(edit self, at: Moment, is_listed: Bool) {
  if is_listed {
    self = Trail { reached: at }
  } else if @missed_at is none {
    @missed_at = at
  } else {
    @is_lost = true
  }
}

pub type Trails = Map<Search, Trail>

// Each trail that has left its start reaches a sweep of its search that lists the plate.
pub spec fn are_backed(trails: Trails, sweeps: Sweeps) -> Bool {
  every search, trail in trails { is_backed(trail, search, sweeps) }
}

spec fn is_backed(trail: Trail, search: Search, sweeps: Sweeps) -> Bool {
  trail.reached == search.start
    or (search.covers(trail.reached) and sweeps.lists(search.plate, search.lot, trail.reached))
}

// Returns a trail for each of the searches.
pub fn follow(searches: [Search], sweeps: Sweeps) -> Trails {
  claim are_backed(result, sweeps)

  var trails = Trails()
  for (lot, way), group in searches.group_by(it => (copy it.lot, it.way)) {
    var in_order = group.sorted_by(it => it.start)
    if way is :backward { in_order.reverse() }
    for i, trail in follow_together(in_order, lot, way, sweeps) { trails[in_order[i]] = trail }
  }

  trails
}

// Returns the trails that may be different now that the lot's sweeps have changed at `changed`.
// Each search goes this way and covers that time, and comes with where its trail had reached. A
// year of sweeps is only read for a plate that was lost here, and no longer is.
pub fn follow_again(
  earlier: [(Search, Moment)],
  lot: Str,
  way: Way,
  changed: Moment,
  sweeps: Sweeps,
) -> Trails {
  behind = nearest_times(3, lot, changed, way.opposite(), sweeps)
  ahead = nearest_times(2, lot, changed, way, sweeps)
  var shortened = List<(Search, Search)>()
  for (search, reached) in earlier {
    // Two sweeps had lost it before it got here.
    if behind.get(1) is some(at) and way.leads(reached, at) { continue }

    // If it got here, one of the two sweeps before listed it. If it got past, only this sweep and
    // the next can have lost it.
    var short = search
    if way.leads(reached, changed) {
      short.start = reached
    } else if behind.get(2) is some(at) and search.covers(at) {
      short.start = at
    }

    if way.leads(changed, reached) and ahead.get(1) is some(at) and search.covers(at) {
      short.end = at
    }

    shortened.push((search, short))
  }

  found = follow(shortened.map(((_, short)) => short), sweeps)
  var trails = Trails()
  for (search, short) in shortened {
    trail = found[short]
    if trail.is_lost or short.end == search.end { trails[search] = trail }
  }

  trails
}

// The times of up to `count` of the lot's sweeps, going on from `start`.
fn nearest_times(count: Int, lot: Str, start: Moment, way: Way, sweeps: Sweeps) -> List<Moment> {
  var times = List<Moment>()
  while times.size < count and sweeps.next_time(lot, times.last() else start, way) is some(at) {
    times.push(at)
  }

  times
}

// The searches are in the order that they start. This only reads a sweep if one of them needs it.
fn follow_together(searches: [Search], lot: Str, way: Way, sweeps: Sweeps) -> List<Trail> {
  proved require every it in searches { it.lot == lot }
  claim result.size == searches.size
  claim every i, trail in result { is_backed(trail, searches[i], sweeps) }

  plates = Set.of(searches.map(it => copy it.plate))
  places = searches.map(it => plates.position(it.plate) else panic("that's one of the plates"))
  var trails = searches.map(it => Trail { reached: it.start })
  var started = 0, active = List<Size>(), at = Moment.epoch()
  loop {
    if active.is_empty() { at = searches.get(started)?.start else break }
    at = sweeps.next_time(lot, at, way) else break
    while searches.get(started) is some(search) and way.leads(search.start, at) {
      active.push(started)
      started += 1
    }

    active.retain(i => searches[i].covers(at))
    is_listed = sweeps.listed_among(plates, active.map(i => places[i]), lot, at)
    for i in active { trails[i].pass(at, is_listed[places[i]]) }
    active.retain(i => not trails[i].is_lost)
  }

  trails
}
