// Follows plates through their lots' sweeps, until two sweeps in a row leave them out. A large
// lot's sweeps list millions of plates, so all of the plates that are wanted are followed in one
// pass.
import ./sweep { Sweeps, Way }

// A plate to follow through the lot's sweeps that are strictly between `start` and any `end`.
pub data Search { plate: Text, lot: Text, way: Way, start: Moment, end: Moment? }

pub fn Search.covers(self, at: Moment) -> Bool {
  @way.leads(@start, at) and not (@end is some(end) and not @way.leads(at, end))
}

// `reached` is the last sweep that listed the plate, or else the search's start. `first_miss` is
// the sweep after that, if any, and the plate is lost if the next one left it out too.
pub data Trail { reached: Moment, first_miss: Moment? = none, is_lost: Bool = false }

// The first of the two sweeps in a row that left the plate out, if two did.
pub fn Trail.lost_at(self) -> Moment? {
  if @is_lost { @first_miss } else { none }
}

fn Trail.pass(edit self, at: Moment, is_listed: Bool) {
  if is_listed {
    self = Trail { reached: at }
  } else if @first_miss is none {
    @first_miss = at
  } else {
    @is_lost = true
  }
}

pub type Trails = Map<Search, Trail>

// Each trail that has left its start reaches a sweep of its search that lists the plate.
pub spec fn are_backed(trails: Trails, sweeps: Sweeps) -> Bool {
  every search, trail in trails { is_backed(trail, search, sweeps) }
}

spec fn is_backed(trail: Trail, search: Search, sweeps: Sweeps) -> Bool {
  trail.reached == search.start
    or (search.covers(trail.reached) and sweeps.lists(search.plate, search.lot, trail.reached))
}

// Returns a trail for each of the searches.
pub fn follow(searches: [Search], sweeps: Sweeps) -> Trails {
  claim are_backed(result, sweeps)

  var trails = Trails()
  for (lot, way), group in searches.group_by(it => (copy it.lot, it.way)) {
    var in_order = group.sorted_by(it => it.start)
    if way is :backward { in_order.reverse() }
    for i, trail in follow_together(in_order, lot, way, sweeps) { trails[in_order[i]] = trail }
  }

  trails
}

// Returns the trails that may be different now that the lot's sweeps have changed at `changed`.
// Each search goes this way and covers that time, and comes with where its trail had reached. A
// year of sweeps is only read for a plate that was lost here, and no longer is.
pub fn follow_again(
  earlier: [(Search, Moment)],
  lot: Str,
  way: Way,
  changed: Moment,
  sweeps: Sweeps,
) -> Trails {
  change = Change.of(lot, way, changed, sweeps)
  affected = earlier.filter_map(((search, reached)) => {
    (search, try change.part_affected(search, reached))
  })

  found = follow(affected.map(((_, part)) => part), sweeps)
  var trails = Trails()
  for (search, part) in affected {
    // If the plate gets through a part that stops early, the rest of its trail is as it was. The
    // part's own trail would end too soon, so it's left out.
    trail = found[part]
    stops_early = part.end != search.end
    if trail.is_lost or not stops_early { trails[search] = trail }
  }

  trails
}

// A time at which a lot's sweeps have changed, with the times of the standing sweeps near it, where
// there are that many. "Before" and "after" are as a search that goes this way meets them.
data Change {
  way: Way,
  at: Moment,
  second_before: Moment?,
  third_before: Moment?,
  second_after: Moment?,
}

fn Change.of(lot: Str, way: Way, at: Moment, sweeps: Sweeps) -> Change {
  second_before = second_beyond(at, lot, way.opposite(), sweeps)
  Change {
    way,
    at,
    second_before,
    third_before: if second_before is some(second) {
      sweeps.next_time(lot, second, way.opposite())
    } else {
      none
    },
    second_after: second_beyond(at, lot, way, sweeps),
  }
}

fn second_beyond(at: Moment, lot: Str, way: Way, sweeps: Sweeps) -> Moment? {
  first = try sweeps.next_time(lot, at, way)
  sweeps.next_time(lot, first, way)
}

// The part of the search that has to be followed again, if any, given where its trail had reached.
fn Change.part_affected(self, search: Search, reached: Moment) -> Search? {
  // The two sweeps before the change both left the plate out, so it was already lost.
  if @second_before is some(second) and @way.leads(reached, second) { return none }

  var part = copy search
  if @way.leads(reached, @at) {
    // Nothing has changed up to the last sweep that listed the plate.
    part.start = reached
  } else if @third_before is some(third) and search.covers(third) {
    // The plate got this far, so one of the two sweeps before lists it, and nothing earlier
    // matters. A search leaves out its start, so starting at the third reads just those two.
    part.start = third
  }

  // If the plate got past the change, it can now only be lost by two sweeps in a row that end with
  // the next one at the latest. A search leaves out its end, so it stops at the second.
  if @way.leads(@at, reached) and @second_after is some(second) and search.covers(second) {
    part.end = second
  }

  part
}

// The searches are in the order that they start. This only reads a sweep if one of them needs it.
fn follow_together(searches: [Search], lot: Str, way: Way, sweeps: Sweeps) -> List<Trail> {
  proved require every it in searches { it.lot == lot }
  claim result.size == searches.size
  claim every i, trail in result { is_backed(trail, searches[i], sweeps) }

  var trails = searches.map(it => Trail { reached: it.start })
  var started = 0, active = ActiveSearches(), at = Moment.epoch()
  loop {
    invariant are_under_their_plates(active, searches)

    if active.is_empty() { at = searches.get(started)?.start else break }
    at = sweeps.next_time(lot, at, way) else break
    while searches.get(started) is some(search) and way.leads(search.start, at) {
      invariant are_under_their_plates(active, searches)

      active.get_or_insert(search.plate, []).push(started)
      started += 1
    }

    retain_searches(edit active, i => searches[i].covers(at) and not trails[i].is_lost)
    for place, is_listed in sweeps.lists_each(active, lot, at) {
      for i in active.value_at(place) { trails[i].pass(at, is_listed) }
    }
  }

  trails
}

// The positions of the searches that are under way, by their plates.
type ActiveSearches = Map<Text, List<Size>>

spec fn are_under_their_plates(active: ActiveSearches, searches: [Search]) -> Bool {
  every plate, positions in active {
    every i in positions { searches.get(i)?.plate == plate }
  }
}

// A plate is removed along with its last search, so that no sweep is read for it.
fn retain_searches(edit active: ActiveSearches, goes_on: fn(Size) -> Bool) {
  claim every plate, positions in active {
    every i in positions {
      (old active).has(plate) and (old active)[plate].has(i) and goes_on(i)
    }
  }

  for place in reverse 0..active.size {
    invariant place <= active.size
    invariant every plate, positions in active {
      every i in positions { (old active).has(plate) and (old active)[plate].has(i) }
    }

    invariant every done in place..active.size {
      every i in active.value_at(done) { goes_on(i) }
    }

    active.value_at(place).retain(goes_on)
    if active.value_at(place).is_empty() { active.swap_remove(copy active.key_at(place)) }
  }
}
