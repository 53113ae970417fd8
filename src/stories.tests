// Helpers for the tests of the rules by themselves, which need no server. A story such as
// "entry a 0, listed a 5, missed a 6" tells what was seen of the car A. Each part has its lot and
// its time, which is in minutes unless a test says otherwise. `listed` and `missed` are sweeps.
import ./gap_model { SentSweep }
import ./stays { Seen, Sighting, Stay }
import ./sweep { Sweep, Sweeps }

pub data Story { sightings: List<Sighting> = [], sweeps: List<SentSweep> = [] }

pub fn Story.read(text: Str, unit: Duration = 1m) -> Story {
  var story = Story {}
  for part in text.split(',') {
    [word, lot, number] = part.words().list() else panic("a part has three words")
    at = Moment.epoch() + unit * (number.to_int() else panic("that's a number"))
    match word {
      "listed" => story.sweeps.push(SentSweep { lot, at, plates: ["A"] })
      "missed" => story.sweeps.push(SentSweep { lot, at, plates: ["B"] })
      else => {
        seen = Seen.from_name(word) else panic("that's a kind of sighting")
        story.sightings.push(Sighting { at, lot, seen })
      }
    }
  }

  story
}

// As in "a 0-10 seen_again [no_exit], a 20-30 exited []", with the times in minutes.
pub fn describe(found: [Stay]) -> Text {
  found
    .map(stay => {
      "{stay.lot} {stay.began.seconds() / 60}-{stay.last_seen.seconds() / 60} {stay.ending} {stay.flags()}"
    })
    .join(", ")
}

// The sweeps as the server would store them.
pub fn stored(sent: [SentSweep]) -> Sweeps {
  var sweeps = Sweeps()
  for id, it in sent {
    withdrawn: Moment? = if it.is_withdrawn { it.at } else { none }
    part = Sweep { plates: Set.of(it.plates), by: "attendant", received: it.at, withdrawn }
    sweeps.add((it.lot, it.at, "{id}"), part)
  }

  sweeps
}
