// Fills in the ends of a car's stays that no gate saw, from the sweeps of each stay's lot.
import ./stays { Sighting, Stay }
import ./sweep { Sweeps, Way }
import ./trails { Search, Trail, Trails }

const end_of_time = Moment.from_seconds(253_402_300_800)  // the year 10000

// A stay that lacks a gate event, as its car's reports leave it. They show that the car wasn't in
// the lot for this stay until `after` or from `before`, so only the sweeps strictly between count.
pub data OpenStay { position: Size, reported: Stay, after: Moment?, before: Moment? }

// No sweep from this time on affects it.
pub fn OpenStay.open_until(self) -> Moment {
  if @reported.ending is :exited { @reported.began } else { @before else end_of_time }
}

// A car's plate, and the sightings of it that count.
pub data SeenCar { plate: Text, sightings: List<Sighting> }

// Returns each car's stays, as filled in. The sweeps are read once for all of the cars.
pub fn rebuild(cars: [SeenCar], sweeps: Sweeps) -> List<Draft> {
  claim result.size == cars.size
  claim every i, car in cars {
    are_filled_from(result[i].stays, stays.rebuild(car.sightings), car.sightings, car.plate, sweeps)
  }

  var drafts = cars.map(it => Draft.of(it))

  // Forward comes first, since a stay may begin no earlier than the one before it ends.
  fill_all(edit drafts, :forward, sweeps)
  fill_all(edit drafts, :backward, sweeps)
  drafts
}

fn fill_all(edit drafts: List<Draft>, way: Way, sweeps: Sweeps) {
  proved require every it in drafts { it.is_ready(way, sweeps) }
  claim drafts.size == (old drafts).size
  claim every i, it in drafts { it.is_sound(sweeps) and it.has_source_of((old drafts)[i]) }

  ends = drafts.map(it => it.ends(way))
  found = trails.follow(ends.flat_map(of_car => of_car.map(it => copy it.search)), sweeps)
  for i, of_car in ends { drafts[i].fill(of_car, way, found, sweeps) }
}

// All of a car's stays, as filled in so far, and those that are open to sweeps, as reported. The
// last two fields are what it was made from.
pub data Draft {
  plate: Text,
  stays: List<Stay>,
  open: List<OpenStay>,
  sightings: ProofOnly<List<Sighting>>,
  reported: ProofOnly<List<Stay>>,
}

fn Draft.of(car: SeenCar) -> Draft {
  reported = stays.rebuild(car.sightings)
  Draft {
    plate: car.plate,
    open: open_stays(reported, car.sightings),
    sightings: proof_only(car.sightings),
    reported: proof_only(reported),
    stays: reported,
  }
}

fn Draft.ends(self, way: Way) -> List<OpenEnd> {
  claim every it in result { @has_end(it, way) }

  @open.filter_map(it => it.end(way, @plate, position => @stays.get(position)))
}

// `found` has a trail for each of the ends. Only the proof uses `way` and `sweeps`.
fn Draft.fill(edit self, ends: [OpenEnd], way: Way, found: Trails, sweeps: Sweeps) {
  proved require @is_ready(way, sweeps), trails.are_backed(found, sweeps)
  proved require every it in ends { @has_end(it, way) }
  claim @is_sound(sweeps) and @has_source_of(old self)

  for end in ends {
    invariant @is_ready(way, sweeps) and @has_source_of(old self)
    invariant if way is :backward {
      every i, it in @stays { it.last_seen == (old @stays)[i].last_seen }
    }

    @stays[end.open.position] = end.filled(found[end.search])
  }
}

// `reported` are the stays that follow from the sightings alone.
fn open_stays(reported: [Stay], sightings: [Sighting]) -> List<OpenStay> {
  claim every it in result { it.is_among(reported) and it.leaves_out_absences(sightings) }
  claim every i in 1..result.size { result[i - 1].position < result[i].position }

  absences = sightings.filter(it => it.seen is :absent).map(it => (copy it.lot, it.at)).sorted()
  var found = List<OpenStay>()
  for position, stay in reported {
    invariant every it in found {
      it.position < position and it.is_among(reported) and it.leaves_out_absences(sightings)
    }

    if stay.has_entry and stay.ending is :exited { continue }
    found.push(OpenStay {
      position,
      reported: stay,
      after: later_of(reported.get(position - 1)?.last_seen, absence_before(stay, absences)),
      before: earlier_of(reported.get(position + 1)?.began, absence_after(stay, absences)),
    })
  }

  found
}

// `absences` are the lot and time of each check that didn't find the car, in order.
fn absence_before(stay: Stay, absences: [(Text, Moment)]) -> Moment? {
  proved require absences.is_sorted()
  claim every (lot, at) in absences {
    if lot == stay.lot and at < stay.began { result is some(latest) and at <= latest }
  }

  earlier = absences.partition_point(((lot, at)) => (lot[..], at) < (stay.lot[..], stay.began))
  (lot, at) = try absences.get(earlier - 1)
  if lot == stay.lot { at } else { none }
}

// A check that ties with the car's last sighting ends the stay, unless that sighting is the entry.
fn absence_after(stay: Stay, absences: [(Text, Moment)]) -> Moment? {
  proved require absences.is_sorted()
  claim every (lot, at) in absences {
    if lot == stay.lot and at > stay.last_seen { result is some(first) and first <= at }
  }

  is_just_in = stay.has_entry and stay.began == stay.last_seen
  last = (stay.lot[..], stay.last_seen)
  earlier = absences.partition_point(((lot, at)) => {
    if is_just_in { (lot[..], at) <= last } else { (lot[..], at) < last }
  })

  (lot, at) = try absences.get(earlier)
  if lot == stay.lot { at } else { none }
}

fn later_of(one: Moment?, other: Moment?) -> Moment? {
  max(one else return other, other else return one)
}

fn earlier_of(one: Moment?, other: Moment?) -> Moment? {
  min(one else return other, other else return one)
}

// An end of a stay that no gate saw, with the stay as filled in so far, and the search for that
// end.
pub data OpenEnd { open: OpenStay, stay: Stay, search: Search }

// Returns the stay's end that lies this way, unless a gate saw that end. `stay_at` looks up the
// car's stays by their positions, as filled in so far.
pub fn OpenStay.end(self, way: Way, plate: Str, stay_at: fn(Int) -> Stay?) -> OpenEnd? {
  Stay { lot, began, last_seen, has_entry, ending, .. } = @reported
  (start, end) = match way {
    :forward if ending is not :exited => (last_seen, @before)
    :backward if not has_entry => (began, later_of(stay_at(@position - 1)?.last_seen, @after))
    else => return none
  }

  stay = stay_at(@position) else panic("an open stay is one of its car's stays")
  OpenEnd { open: self, stay, search: Search { plate, lot, way, start, end } }
}

// Where the end is now.
pub fn OpenEnd.reached(self) -> Moment {
  if @search.way is :forward { @stay.last_seen } else { @stay.began }
}

// Returns the stay with this end moved to where its search's trail reached.
pub fn OpenEnd.filled(self, trail: Trail) -> Stay {
  reported = @open.reported
  var stay = copy @stay
  match @search.way {
    :forward => {
      stay.last_seen = trail.reached
      stay.ending = if trail.is_lost { :found_gone } else { reported.ending }
    }
    :backward => stay.began = trail.reached
  }

  stay.is_swept = stay.began != reported.began or stay.last_seen != reported.last_seen
  stay
}

// They're the reported stays, filled in so that they don't overlap. Nobody pays for a time that a
// sweep filled in, if a check then found the car absent.
pub spec fn are_filled_from(
  filled: [Stay],
  reported: [Stay],
  sightings: [Sighting],
  plate: Str,
  sweeps: Sweeps,
) -> Bool {
  filled.size == reported.size
    and (every i, stay in filled { is_filled_from(stay, reported[i], plate, sweeps) })
    and stays.follow_each_other(filled)
    and every i, stay in filled { respects_absences(stay, reported[i], sightings) }
}

// Only an end that no gate saw has moved, outward, to a sweep of the lot that lists the plate.
spec fn is_filled_from(stay: Stay, reported: Stay, plate: Str, sweeps: Sweeps) -> Bool {
  keeps_entry = stay.began == reported.began
  keeps_exit = stay.last_seen == reported.last_seen
  (stay.lot, stay.has_entry) == (reported.lot, reported.has_entry)
    and (keeps_entry
      or (not reported.has_entry
        and stay.began < reported.began
        and sweeps.lists(plate, stay.lot, stay.began)))
    and (keeps_exit
      or (reported.ending is not :exited
        and stay.last_seen > reported.last_seen
        and sweeps.lists(plate, stay.lot, stay.last_seen)))
    and (stay.ending == reported.ending
      or (reported.ending is not :exited and stay.ending is :found_gone))
    and stay.is_swept == not (keeps_entry and keeps_exit)
}

// No check found the car absent from the lot in a part of the stay that was filled in.
spec fn respects_absences(stay: Stay, reported: Stay, sightings: [Sighting]) -> Bool {
  every it in sightings {
    if it.seen is :absent and it.lot == stay.lot {
      not (stay.began <= it.at < reported.began or reported.last_seen < it.at <= stay.last_seen)
    }
  }
}

spec fn OpenStay.is_among(self, reported: [Stay]) -> Bool {
  reported.get(@position) == @reported
    and if reported.get(@position + 1) is some(next) { @before is some(at) and at <= next.began }
}

spec fn OpenStay.leaves_out_absences(self, sightings: [Sighting]) -> Bool {
  every it in sightings {
    if it.seen is :absent and it.lot == @reported.lot {
      (it.at >= @reported.began or (@after is some(at) and it.at <= at))
        and (it.at <= @reported.last_seen or (@before is some(at) and at <= it.at))
    }
  }
}

// What `rebuild` claims holds of it, and its open stays are limited as its sightings call for.
spec fn Draft.is_sound(self, sweeps: Sweeps) -> Bool {
  are_filled_from(@stays, @reported, @sightings, @plate, sweeps)
    and stays.follow_each_other(@reported)
    and every it in @open {
      it.is_among(@reported) and it.leaves_out_absences(@sightings)
    }
}

// Going forward, a stay may reach to where the next was reported to begin, so that can't have
// moved.
spec fn Draft.is_ready(self, way: Way, sweeps: Sweeps) -> Bool {
  @is_sound(sweeps)
    and if way is :forward {
      every i, it in @stays { it.began == @reported[i].began }
    }
}

// They differ at most in their stays.
spec fn Draft.has_source_of(self, other: Draft) -> Bool {
  @plate == other.plate
    and @open == other.open
    and @sightings == other.sightings
    and @reported == other.reported
}

// The end is one of its own that lies this way, with the right search.
spec fn Draft.has_end(self, end: OpenEnd, way: Way) -> Bool {
  OpenEnd { open, stay, search } = end
  @open.has(open)
    and @stays.get(open.position) == stay
    and (search.plate, search.lot, search.way) == (@plate, open.reported.lot, way)
    and if way is :forward {
      open.reported.ending is not :exited
        and search.start == open.reported.last_seen
        and search.end == open.before
    } else {
      not open.reported.has_entry
        and search.start == open.reported.began
        and search.end == later_of(@stays.get(open.position - 1)?.last_seen, open.after)
    }
}
