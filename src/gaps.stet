// Fills in the ends of a car's stays that no gate saw, from the sweeps of each stay's lot.
import ./stays { Sighting, Stay }
import ./sweep { Sweeps }

const end_of_time = Moment.from_seconds(253_402_300_800)  // the year 10000

// A stay that lacks a gate event, as its car's reports leave it. They show that the car wasn't in
// the lot for this stay until `after` or from `before`, so only the sweeps strictly between count.
pub data OpenStay { position: Size, reported: Stay, after: Moment?, before: Moment? }

// Whether a sweep of its lot at that time could fill in one of its ends.
pub fn OpenStay.is_open_at(self, at: Moment) -> Bool {
  if at < @reported.began {
    return not @reported.has_entry and not (@after is some(it) and at <= it)
  }

  @reported.last_seen < at < @open_until()
}

// No sweep from this time on affects it.
pub fn OpenStay.open_until(self) -> Moment {
  if @reported.ending is :exited { @reported.began } else { @before else end_of_time }
}

// Returns all of the car's stays, as filled in, and those that are open to sweeps, as reported.
pub fn rebuild(sightings: [Sighting], plate: Str, sweeps: Sweeps) -> (List<Stay>, List<OpenStay>) {
  claim result.0.size == stays.rebuild(sightings).size
  claim every position, reported in stays.rebuild(sightings) {
    is_filled_from(result.0[position], reported, plate, sweeps)
  }

  claim stays.follow_each_other(result.0)

  // Nobody pays for a time that a sweep filled in, if a check then found the car absent.
  claim every position, reported in stays.rebuild(sightings) {
    respects_absences(result.0[position], reported, sightings)
  }

  reported = stays.rebuild(sightings)
  open = open_stays(reported, sightings)
  var filled = copy reported
  for done, it in open {
    invariant filled.size == reported.size and stays.follow_each_other(filled)
    invariant every i, stay in filled {
      stay == reported[i] or (done > 0 and i <= open[done - 1].position)
    }

    previous = filled.get(it.position - 1)?.last_seen
    filled[it.position] = it.filled(previous, it.reported.last_seen, plate, sweeps)
  }

  (filled, open)
}

// `reported` are the stays that follow from the sightings alone.
fn open_stays(reported: [Stay], sightings: [Sighting]) -> List<OpenStay> {
  claim every it in result { it.is_among(reported) and it.leaves_out_absences(sightings) }
  claim every i in 1..result.size { result[i - 1].position < result[i].position }

  absences = sightings.filter(it => it.seen is :absent).map(it => (copy it.lot, it.at)).sorted()
  var found = List<OpenStay>()
  for position, stay in reported {
    invariant every it in found {
      it.position < position and it.is_among(reported) and it.leaves_out_absences(sightings)
    }

    if stay.has_entry and stay.ending is :exited { continue }
    found.push(OpenStay {
      position,
      reported: stay,
      after: later_of(reported.get(position - 1)?.last_seen, absence_before(stay, absences)),
      before: earlier_of(reported.get(position + 1)?.began, absence_after(stay, absences)),
    })
  }

  found
}

// `absences` are the lot and time of each check that didn't find the car, in order.
fn absence_before(stay: Stay, absences: [(Text, Moment)]) -> Moment? {
  proved require absences.is_sorted()
  claim every (lot, at) in absences {
    if lot == stay.lot and at < stay.began { result is some(latest) and at <= latest }
  }

  earlier = absences.partition_point(((lot, at)) => (lot[..], at) < (stay.lot[..], stay.began))
  (lot, at) = try absences.get(earlier - 1)
  if lot == stay.lot { at } else { none }
}

// A check that ties with the car's last sighting ends the stay, unless that sighting is the entry.
fn absence_after(stay: Stay, absences: [(Text, Moment)]) -> Moment? {
  proved require absences.is_sorted()
  claim every (lot, at) in absences {
    if lot == stay.lot and at > stay.last_seen { result is some(first) and first <= at }
  }

  is_just_in = stay.has_entry and stay.began == stay.last_seen
  last = (stay.lot[..], stay.last_seen)
  earlier = absences.partition_point(((lot, at)) => {
    if is_just_in { (lot[..], at) <= last } else { (lot[..], at) < last }
  })

  (lot, at) = try absences.get(earlier)
  if lot == stay.lot { at } else { none }
}

fn later_of(one: Moment?, other: Moment?) -> Moment? {
  max(one else return other, other else return one)
}

fn earlier_of(one: Moment?, other: Moment?) -> Moment? {
  min(one else return other, other else return one)
}

// Returns a time that the stay still reaches, now that its lot's sweeps have changed at `at`. It
// had reached `last_seen`. Going on from there saves reading a year of sweeps for each parked car.
pub fn OpenStay.still_reaches(
  self,
  last_seen: Moment,
  at: Moment,
  plate: Str,
  sweeps: Sweeps,
) -> Moment {
  if not (@reported.last_seen < at <= last_seen) { return last_seen }
  sweeps.last_listing(plate, @reported.lot, @reported.last_seen, at) else @reported.last_seen
}

// `previous` is the `last_seen` of the car's previous stay, as filled in. `reached` is this stay's
// last report, or a later sweep that it's known to reach.
pub fn OpenStay.filled(
  self,
  previous: Moment?,
  reached: Moment,
  plate: Str,
  sweeps: Sweeps,
) -> Stay {
  claim if reached == @reported.last_seen {
    is_filled_from(result, @reported, plate, sweeps)
      and (result.began == @reported.began or not (previous is some(it) and result.began <= it))
      and (result.began == @reported.began or not (@after is some(it) and result.began <= it))
      and (result.last_seen == reached or not (@before is some(it) and result.last_seen >= it))
  }

  var stay = @reported
  if stay.ending is not :exited {
    trail = sweeps.follow_forward(plate, stay.lot, reached, @before)
    stay.last_seen = trail.last_listed else reached
    if trail.is_lost { stay.ending = :found_gone }
  }

  if not stay.has_entry {
    trail = sweeps.follow_backward(plate, stay.lot, stay.began, later_of(previous, @after))
    stay.began = trail.last_listed else stay.began
  }

  stay.is_swept = stay.began != @reported.began or stay.last_seen != @reported.last_seen
  stay
}

// Only an end that no gate saw has moved, outward, to a sweep of the lot that lists the plate.
spec fn is_filled_from(stay: Stay, reported: Stay, plate: Str, sweeps: Sweeps) -> Bool {
  keeps_entry = stay.began == reported.began
  keeps_exit = stay.last_seen == reported.last_seen
  (stay.lot, stay.has_entry) == (reported.lot, reported.has_entry)
    and (keeps_entry
      or (not reported.has_entry
        and stay.began < reported.began
        and sweeps.lists(plate, stay.lot, stay.began)))
    and (keeps_exit
      or (reported.ending is not :exited
        and stay.last_seen > reported.last_seen
        and sweeps.lists(plate, stay.lot, stay.last_seen)))
    and (stay.ending == reported.ending
      or (reported.ending is not :exited and stay.ending is :found_gone))
    and stay.is_swept == not (keeps_entry and keeps_exit)
}

// No check found the car absent from the lot in a part of the stay that was filled in.
spec fn respects_absences(stay: Stay, reported: Stay, sightings: [Sighting]) -> Bool {
  every it in sightings {
    if it.seen is :absent and it.lot == stay.lot {
      not (stay.began <= it.at < reported.began or reported.last_seen < it.at <= stay.last_seen)
    }
  }
}

spec fn OpenStay.is_among(self, reported: [Stay]) -> Bool {
  reported.get(@position) == @reported
    and if reported.get(@position + 1) is some(next) { @before is some(at) and at <= next.began }
}

spec fn OpenStay.leaves_out_absences(self, sightings: [Sighting]) -> Bool {
  every it in sightings {
    if it.seen is :absent and it.lot == @reported.lot {
      (it.at >= @reported.began or (@after is some(at) and it.at <= at))
        and (it.at <= @reported.last_seen or (@before is some(at) and at <= it.at))
    }
  }
}
