// A slow, plain reading of NOTES.md's rules for filling in stays from sweeps, for tests to compare
// the real ones with. It shares their types, and none of their code.
import ./stay_model { expected_with_enders }
import ./stays { Sighting, Stay }

pub data SentSweep { lot: Text, at: Moment, plates: List<Text>, is_withdrawn: Bool = false }

pub fn expected_filled(plate: Str, sightings: [Sighting], sweeps: [SentSweep]) -> List<Stay> {
  var filled = List<Stay>()
  for (reported, ender) in expected_with_enders(sightings) {
    var stay = reported
    standing = sweeps.filter(it => it.lot == stay.lot and not it.is_withdrawn)
    times = Set.of(standing.map(it => it.at)).keys().sorted()
    listed = standing.filter(it => it.plates.has(plate)).map(it => it.at)

    if stay.ending is not :exited {
      ahead = times.filter(at => at > stay.last_seen and not (ender is some(it) and at >= it.at))
      (reached, is_lost) = walk(ahead, listed)
      stay.last_seen = reached else stay.last_seen
      if is_lost { stay.ending = :found_gone }
    }

    if not stay.has_entry {
      absences = sightings.filter(it => it.seen is :absent and it.lot == stay.lot)
      behind = times
        .filter(at => at < stay.began and not (filled.last() is some(it) and at <= it.last_seen))
        .filter(at => absences.all(it => it.at >= stay.began or at > it.at))
      stay.began = walk(behind.reversed(), listed).0 else stay.began
    }

    stay.is_swept = (stay.began, stay.last_seen) != (reported.began, reported.last_seen)
    filled.push(stay)
  }

  filled
}

// Returns the last listed time that's reached, and whether two in a row weren't listed.
fn walk(times: [Moment], listed: [Moment]) -> (Moment?, Bool) {
  var reached: Moment? = none
  for i, at in times {
    if listed.has(at) {
      reached = at
    } else if i > 0 and not listed.has(times[i - 1]) {
      return (reached, true)
    }
  }

  (reached, false)
}
