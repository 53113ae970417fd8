// Which stays an attendant has to settle with a lot check.
import ./calendar
import ./stays { Stay }

const usual_trip = 24h * 7

pub type Doubt =
  | month_ended  // The bill for a past month is waiting to hear whether the car was still there.
  | long_unseen

// A stay that's over is in no doubt, even if it's flagged, since a check of the lot can't add to
// it.
pub fn doubt_about(stay: Stay, now: Moment) -> Doubt? {
  if stay.ending is not :still_parked { return none }
  if calendar.month_of(stay.last_seen) < calendar.month_of(now) { return :month_ended }
  if now - stay.last_seen > usual_trip { :long_unseen } else { none }
}
