// A slow, plain reading of NOTES.md's rules for one car's stays, for tests to compare the real ones
// with. It shares their types, and none of their code.
import ./stays { Seen, Sighting, Stay }

const reading_order: [Seen; 4] = [:present, :exit, :absent, :entry]

pub fn expected_stays(sightings: [Sighting]) -> List<Stay> {
  expected_with_enders(sightings).map(((stay, _)) => stay)
}

// Takes the earliest sighting of the car, follows that stay to its end, and begins again. Each stay
// comes with the sighting that ended it, if any.
pub fn expected_with_enders(sightings: [Sighting]) -> List<(Stay, Sighting?)> {
  var unread = List<Sighting>(), found = List<(Stay, Sighting?)>()
  for sighting in sightings { _ = unread.push_unique(sighting) }
  unread.sort_by(it => (it.at, reading_order.find(it.seen) else 0, it.lot[..]))
  while not unread.is_empty() {
    first = unread.remove(0)
    if first.seen is not :absent { found.push(stay_from(first, edit unread)) }
  }

  found
}

// Removes the sightings that belong to the stay.
fn stay_from(first: Sighting, edit unread: List<Sighting>) -> (Stay, Sighting?) {
  its_entry = Sighting { ..first, seen: :entry }
  var stay = Stay {
    lot: first.lot,
    began: first.at,
    last_seen: first.at,
    has_entry: first == its_entry,
    ending: if first.seen is :exit { :exited } else { :still_parked },
  }

  var latest = first
  while stay.ending is :still_parked and unread.first() is some(earliest) {
    // Of the sightings at that moment, those that show the car in its own lot come first.
    own = unread.find_where(it => {
      it.at == earliest.at and it.lot == stay.lot and it.seen is :present | :exit
    })

    position = own else 0
    next = unread[position]
    latest = next
    if next == its_entry {
      stay.has_entry = true
    } else if next.seen is :absent {
      if next.lot == stay.lot { stay.ending = :found_gone }
    } else if next.seen is :entry or next.lot != stay.lot {
      stay.ending = :seen_again
      break
    } else {
      stay.last_seen = next.at
      if next.seen is :exit { stay.ending = :exited }
    }

    _ = unread.remove(position)
  }

  // An entry and an exit at the very same moment make a stay of no minutes.
  if stay.ending is :exited and unread.find(its_entry) is some(position) {
    stay.has_entry = true
    _ = unread.remove(position)
  }

  (stay, if stay.ending is :still_parked { none } else { latest })
}
