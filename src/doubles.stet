// Finds the gate events of one car that are only a camera's second read of it. Of two reads, the
// one that's timed earlier counts, so that the order in which they arrive makes no difference.
import ./stays { Sighting }

const max_gap = 60s

// `double_of` has each double read, with the event that counts for it.
pub data Reading { counted: List<Sighting>, double_of: Map<Sighting, Sighting> }

// The sightings may be in any order, and may be repeated.
pub fn read(sightings: [Sighting]) -> Reading {
  claim result.accounts_for(sightings) and has_no_doubles(result.counted)

  read_in_order(stays.in_reading_order(sightings))
}

// The same sightings count, however often and in whatever order each is listed.
pub proof fn arrival_makes_no_difference(these: [Sighting], those: [Sighting]) {
  require stays.are_same_sightings(these, those)
  claim read(these) == read(those)

  same_members_sorted(
    stays.in_reading_order(these),
    stays.in_reading_order(those),
    (a, b) => stays.is_read_before(a, b),
  )
}

fn read_in_order(in_order: [Sighting]) -> Reading {
  proved require in_order.strictly_sorted((a, b) => stays.is_read_before(a, b))
  claim result.accounts_for(in_order) and has_no_doubles(result.counted)

  var counted = List<Sighting>(), double_of = Map<Sighting, Sighting>()
  for done, sighting in in_order {
    invariant every it: Sighting {
      in_order[..done].has(it) == (counted.has(it) or double_of.has(it))
    }

    invariant counted.strictly_sorted((a, b) => stays.is_read_before(a, b))
    invariant every it in counted { not double_of.has(it) }
    invariant every double, first in double_of {
      is_double_of(double, first, counted)
        and every i in done..in_order.size { double.at < in_order[i].at }
    }

    invariant every it in counted {
      every first in counted {
        not is_double_of(it, first, counted) or in_order.get(done)?.at == it.at
      }
    }

    // It can only double the last sighting that counts, and not if another ties with either.
    if counted.last() is some(first)
        and could_double(sighting, first)
        and counted.get(counted.size - 2)?.at != first.at
        and in_order.get(done + 1)?.at != sighting.at {
      double_of[sighting] = first
    } else {
      counted.push(sighting)
    }
  }

  Reading { counted, double_of }
}

fn could_double(later: Sighting, first: Sighting) -> Bool {
  later.seen is :entry | :exit
    and later.seen == first.seen
    and later.lot == first.lot
    and later.at - first.at <= max_gap
}

// Each sighting either counts, or is a double read of one that does. Nothing is made up.
spec fn Reading.accounts_for(self, sightings: [Sighting]) -> Bool {
  (every it: Sighting {
    sightings.has(it) == (@counted.has(it) or @double_of.has(it))
  })
    and (every it in @counted { not @double_of.has(it) })
    and (every double, first in @double_of { is_double_of(double, first, @counted) })
}

pub spec fn has_no_doubles(counted: [Sighting]) -> Bool {
  every it in counted {
    every first in counted { not is_double_of(it, first, counted) }
  }
}

// `first` counts, and is the same gate's read up to a minute earlier. Nothing else that counts is
// timed from the one to the other.
pub spec fn is_double_of(event: Sighting, first: Sighting, counted: [Sighting]) -> Bool {
  event.seen is :entry | :exit
    and (event.lot, event.seen) == (first.lot, first.seen)
    and first.at < event.at
    and event.at - first.at <= 1m
    and counted.has(first)
    and every it in counted {
      if first.at <= it.at <= event.at { it == first or it == event }
    }
}
