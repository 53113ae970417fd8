// Meters an airline's stays against its spaces, over a window of time.
import ./calendar { minute_of }
import ./contract { Zone }
import ./cover { Span, Split }
import ./stays { Stay }

pub data CarStay { plate: Text, zone: Zone, stay: Stay }
pub data Metered { car: CarStay, split: Split }

// Returns each stay with its part of the window, in the order that the cars arrived. Cars that
// arrived at the very same moment go by their plates.
pub fn measure(cars: [CarStay], window: Span, spaces: Size) -> List<Metered> {
  claim is_permutation(result.map(it => it.car), cars)
  claim is_metered(result, window, spaces)

  line = cars.sorted_by(it => (it.stay.began, it.plate[..]))
  splits = cover.allot(line.map(it => part_in(window, it.stay)), spaces)
  List.filled_by(line.size, i => Metered { car: line[i], split: splits[i] })
}

// A car that's still parked is taken to stay until the window ends.
fn part_in(window: Span, stay: Stay) -> Span {
  start = minute_of(stay.began).clamp(window.start, window.end)
  if stay.ending is :still_parked { return Span { start, end: window.end } }
  Span { start, end: minute_of(stay.last_seen).clamp(window.start, window.end) }
}

pub spec fn is_metered(line: [Metered], window: Span, spaces: Int) -> Bool {
  cover.is_fair(line.map(it => it.split), spaces)
    and (every i in 1..line.size { may_be_ahead_of(line[i - 1].car, line[i].car) })
    and (every it in line { matches_stay(it.split, it.car.stay, window) })
}

spec fn may_be_ahead_of(ahead: CarStay, behind: CarStay) -> Bool {
  ahead.stay.began < behind.stay.began
    or (ahead.stay.began == behind.stay.began and ahead.plate <= behind.plate)
}

// The split has just those minutes of the stay that are in the window.
pub spec fn matches_stay(split: Split, stay: Stay, window: Span) -> Bool {
  every minute: Int {
    split.is_parked(minute) == (window.start <= minute < window.end and takes_up(stay, minute))
  }
}

spec fn takes_up(stay: Stay, minute: Int) -> Bool {
  minute_of(stay.began) <= minute
    and (stay.ending is :still_parked or minute < minute_of(stay.last_seen))
}
