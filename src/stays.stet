// Rebuilds one car's stays from what the gates and the attendants saw of it. The stays depend only
// on the times of those sightings, so one that arrives late is as good as one that came at once.

// `entry` and `exit` come from gates, and `present` and `absent` from lot checks.
pub table Seen | order_in_a_tie: Int {
  entry        | 3
  present      | 0
  absent       | 2
  exit         | 1
}

pub data Sighting { at: Moment, lot: Text, seen: Seen }

pub type Ending =
  | exited        // A gate saw it leave.
  | still_parked  // as far as anyone knows
  | found_gone    // A lot check didn't find it, or two sweeps in a row didn't.
  | seen_again    // It entered again, or turned up in another lot, so it must have left.

// A stay that is over lasted until `last_seen`. If no gate saw the car leave, it may have stayed
// for longer, but nobody can show that.
pub data Stay {
  lot: Text,
  began: Moment,
  last_seen: Moment,
  has_entry: Bool,
  ending: Ending,
  is_swept: Bool = false,  // A sweep moved one of its ends.
} where began <= last_seen

pub type Flag = no_entry | no_exit | swept

pub fn Stay.flags(self) -> List<Flag> {
  claim result.has(:no_entry) == not @has_entry
  claim result.has(:no_exit) == (@ending is not :exited)
  claim result.has(:swept) == @is_swept

  var flags = List<Flag>()
  if not @has_entry { flags.push(:no_entry) }
  if @ending is not :exited { flags.push(:no_exit) }
  if @is_swept { flags.push(:swept) }
  flags
}

pub fn Stay.includes(self, at: Moment) -> Bool {
  @began <= at and (at <= @last_seen or @ending is :still_parked)
}

// Returns the stays, earliest first. The sightings may be in any order, and may be repeated.
pub fn rebuild(sightings: [Sighting]) -> List<Stay> {
  claim every stay in result { is_backed(stay, sightings) }
  claim every stay in result {
    every sighting in sightings { not contradicts(sighting, stay) }
  }

  claim every sighting in sightings { is_accounted_for(sighting, result) }
  claim follow_each_other(result)
  claim every stay in result { not stay.is_swept }

  // Those would allow a stay that's too short, or that ends for no reason. These rule that out.
  claim keeps_stretches_whole(result, sightings)
  claim keeps_cars_parked(result, sightings)
  claim every stay in result { ends_for_a_reason(stay, sightings) }

  in_order = in_reading_order(sightings)
  stays = follow_all(in_order)
  proof loses_no_time_in_any_order(stays, in_order, sightings)
  stays
}

// The same sightings give the same stays, however often and in whatever order each is listed.
pub proof fn arrival_makes_no_difference(these: [Sighting], those: [Sighting]) {
  require are_same_sightings(these, those)
  claim rebuild(these) == rebuild(those)

  same_members_sorted(
    in_reading_order(these),
    in_reading_order(those),
    (a, b) => is_read_before(a, b),
  )
}

pub fn in_reading_order(sightings: [Sighting]) -> List<Sighting> {
  claim are_same_sightings(result, sightings)
  claim result.strictly_sorted((a, b) => is_read_before(a, b))

  var in_order = sightings.sorted_by(it => (it.at, it.seen.order_in_a_tie, it.lot[..]))
  in_order.dedup()
  in_order
}

pub spec fn is_read_before(a: Sighting, b: Sighting) -> Bool {
  (a.at, a.seen.order_in_a_tie, a.lot[..]) < (b.at, b.seen.order_in_a_tie, b.lot[..])
}

fn follow_all(in_order: [Sighting]) -> List<Stay> {
  proved require in_order.strictly_sorted((a, b) => is_read_before(a, b))
  claim explains(result, in_order) and loses_no_time(result, in_order)

  var stays = List<Stay>(), queue = copy in_order
  for done in 0..in_order.size {
    invariant is_permutation(queue, in_order) and has_same_times(queue, in_order)

    // The claim above holds of the sightings so far.
    invariant explains(stays, queue[..done]) and loses_no_time(stays, queue[..done])

    if stays.last() is some(last) and last.ending is :still_parked {
      put_own_lot_first(edit queue, done, last.lot)
    }

    follow(edit stays, queue[done], proof_only(queue[..done]))
  }

  proof loses_no_time_in_any_order(stays, queue, in_order)
  stays
}

// In a tie, a parked car's own lot is heard first. Another lot would end the stay where the car was
// last seen, which may be days earlier.
fn put_own_lot_first(edit queue: List<Sighting>, next: Size, lot: Str) {
  require next < queue.size
  claim is_permutation(queue, old queue) and has_same_times(queue, old queue)
  claim queue[..next] == (old queue)[..next]

  for own in next..queue.size {
    invariant queue == old queue and every i in next..own { queue[i].at == queue[next].at }

    if queue[own].at != queue[next].at { return }
    if queue[own].lot != lot or queue[own].seen is :entry | :absent { continue }
    for position in reverse next..own { queue.swap(position, position + 1) }

    return
  }
}

spec fn has_same_times(these: [Sighting], those: [Sighting]) -> Bool {
  these.size == those.size and every i, it in these { it.at == those[i].at }
}

// Takes in the sighting that comes after `earlier`, which are those that the stays came from.
fn follow(edit stays: List<Stay>, sighting: Sighting, earlier: ProofOnly<List<Sighting>>) {
  proved require explains(stays, earlier), every it in earlier { it.at <= sighting.at }
  proved require loses_no_time(stays, earlier)
  claim explains(stays, earlier + [sighting])
  claim keeps_stretches_whole(stays, earlier + [sighting])
  claim keeps_cars_parked(stays, earlier + [sighting])
  claim every stay in stays { ends_for_a_reason(stay, earlier + [sighting]) }

  Sighting { at, lot, seen } = sighting

  // An entry comes last in a tie, as suits a car that leaves and comes straight back. If the car
  // wasn't there before, the entry belongs to the stay that the rest of the tie began.
  if seen is :entry and begun_at(stays, lot, at) is some(position) {
    stays[position].has_entry = true
    return
  }

  if edit stays.last() is some(last) and last.ending is :still_parked {
    match (seen, last.lot == lot) {
      (:present, true) => {
        last.last_seen = at
        return
      }
      (:exit, true) => {
        last.last_seen = at
        last.ending = :exited
        return
      }
      (:absent, true) => last.ending = :found_gone
      (:absent, false) => {}
      (:entry, _) | (:present | :exit, false) => last.ending = :seen_again
    }
  }

  if seen is :absent { return }
  ending: Ending = if seen is :exit { :exited } else { :still_parked }
  stays.push(Stay { lot, began: at, last_seen: at, has_entry: seen is :entry, ending })
}

// Finds the stay that an entry at the latest moment belongs to. It needn't be the last, since the
// tie may include other lots. If it ended with no exit, the entry is the car coming back.
fn begun_at(stays: [Stay], lot: Str, at: Moment) -> Size? {
  for position, stay in reverse stays {
    if stay.began != at { break }
    if stay.lot == lot and stay.ending is :still_parked | :exited { return position }
  }

  none
}

spec fn explains(stays: [Stay], sightings: [Sighting]) -> Bool {
  follow_each_other(stays)
    and (every stay in stays { is_backed(stay, sightings) and not stay.is_swept })
    and (every stay in stays {
      every it in sightings { not contradicts(it, stay) }
    })
    and (every it in sightings { is_accounted_for(it, stays) })
}

// The car was really seen in that lot at both ends of the stay, by a gate unless it's flagged.
spec fn is_backed(stay: Stay, sightings: [Sighting]) -> Bool {
  (any it in sightings {
    shows_car(it, stay.lot, stay.began) and (it.seen is :entry or not stay.has_entry)
  })
    and (any it in sightings {
      shows_car(it, stay.lot, stay.last_seen) and (it.seen is :exit or stay.ending is not :exited)
    })
}

spec fn shows_car(sighting: Sighting, lot: Str, at: Moment) -> Bool {
  sighting.seen is not :absent and sighting.lot == lot and sighting.at == at
}

// In the middle of the stay, the car passed a gate, was missing from the lot, or was in another.
spec fn contradicts(sighting: Sighting, stay: Stay) -> Bool {
  is_during =
    stay.began < sighting.at and (sighting.at < stay.last_seen or stay.ending is :still_parked)
  is_during
    and if sighting.lot == stay.lot {
      sighting.seen is not :present
    } else {
      sighting.seen is not :absent
    }
}

spec fn is_accounted_for(sighting: Sighting, stays: [Stay]) -> Bool {
  sighting.seen is :absent or any stay in stays {
    stay.lot == sighting.lot and stay.began <= sighting.at <= stay.last_seen
  }
}

// The car is never in two places at once.
pub spec fn follow_each_other(stays: [Stay]) -> Bool {
  every i in 1..stays.size {
    stays[i - 1].ending is not :still_parked and stays[i - 1].last_seen <= stays[i].began
  }
}

spec fn loses_no_time(stays: [Stay], sightings: [Sighting]) -> Bool {
  keeps_stretches_whole(stays, sightings)
    and keeps_cars_parked(stays, sightings)
    and (every stay in stays { ends_for_a_reason(stay, sightings) })
}

// One stay runs through both ends of each unbroken stretch. So an entry and the exit after it are
// the ends of one stay, which has no flags.
spec fn keeps_stretches_whole(stays: [Stay], sightings: [Sighting]) -> Bool {
  every first in sightings {
    every last in sightings {
      if is_unbroken_stretch(first, last, sightings) {
        any stay in stays { runs_from(stay, first) and runs_to(stay, last) }
      }
    }
  }
}

// The car was in a lot, and later was still there or left it, and nothing between says otherwise.
// Unlike a trip, this may begin or end at a lot check.
spec fn is_unbroken_stretch(first: Sighting, last: Sighting, sightings: [Sighting]) -> Bool {
  first.seen is :entry | :present
    and last.seen is :present | :exit
    and first.lot == last.lot
    and first.at < last.at
    and every it in sightings {
      if first.at <= it.at <= last.at { it == first or it == last or fits_lot(it, first.lot) }
    }
}

// If nothing since a sighting says that the car has left, it's still parked.
spec fn keeps_cars_parked(stays: [Stay], sightings: [Sighting]) -> Bool {
  every first in sightings {
    if is_unchallenged(first, sightings) {
      stays.last() is some(stay) and runs_from(stay, first) and stay.ending is :still_parked
    }
  }
}

spec fn is_unchallenged(first: Sighting, sightings: [Sighting]) -> Bool {
  first.seen is :entry | :present and every it in sightings {
    if first.at <= it.at { it == first or fits_lot(it, first.lot) }
  }
}

// The sighting is what you'd expect of a car that's parked in the lot.
spec fn fits_lot(sighting: Sighting, lot: Str) -> Bool {
  if sighting.lot == lot { sighting.seen is :present } else { sighting.seen is :absent }
}

spec fn runs_from(stay: Stay, first: Sighting) -> Bool {
  stay.lot == first.lot
    and if first.seen is :entry {
      stay.began == first.at and stay.has_entry
    } else {
      stay.began <= first.at
    }
}

spec fn runs_to(stay: Stay, last: Sighting) -> Bool {
  if last.seen is :exit {
    stay.last_seen == last.at and stay.ending is :exited
  } else {
    stay.last_seen >= last.at
  }
}

// A stay with no exit is only over if a check missed the car, or it turned up again.
spec fn ends_for_a_reason(stay: Stay, sightings: [Sighting]) -> Bool {
  stay.ending is :exited | :still_parked or any it in sightings {
    it.at >= stay.last_seen
      and if stay.ending is :found_gone {
        it.seen is :absent and it.lot == stay.lot
      } else {
        it.seen is :entry or (it.seen is not :absent and it.lot != stay.lot)
      }
  }
}

pub spec fn are_same_sightings(these: [Sighting], those: [Sighting]) -> Bool {
  (every it in these { those.has(it) }) and (every it in those { these.has(it) })
}

proof fn loses_no_time_in_any_order(stays: [Stay], these: [Sighting], those: [Sighting]) {
  require are_same_sightings(these, those), loses_no_time(stays, these)
  claim loses_no_time(stays, those)
}
