// Which stays an attendant has to settle with a lot check.
import ./calendar
import ./stays { Seen, Stay }

const usual_trip = 24h * 7

pub type Doubt =
  | month_ended  // The bill for a past month is waiting to hear whether the car was still there.
  | long_unseen

// A stay that's over is in no doubt, even if it's flagged, since a check of the lot can't add to
// it.
pub fn doubt_about(stay: Stay, now: Moment) -> Doubt? {
  if stay.ending is not :still_parked { return none }
  if calendar.month_of(stay.last_seen) < calendar.month_of(now) { return :month_ended }
  if now - stay.last_seen > usual_trip { :long_unseen } else { none }
}

// Whether a sighting supplied a missing exit, ended the stay of a parked car, or found a doubtful
// car present. `before` and `after` are the car's stays without it and with it.
pub fn settles_a_stay(seen: Seen, before: [Stay], after: [Stay]) -> Bool {
  (some(was), some(now)) = (before.last(), after.last()) else return false
  has_left = was.ending is :still_parked and now.ending is not :still_parked
  match seen {
    :entry => false
    :present => after.size == before.size and doubt_about(was, now.last_seen) is not none
    :absent => has_left
    :exit => has_left or missing_exits(after) < missing_exits(before)
  }
}

fn missing_exits(stays: [Stay]) -> Int { stays.count(it => it.ending is not :exited) }
