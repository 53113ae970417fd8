// Decides whether a month may be billed, and how much is then due.
import server/store
import ./calendar { minute_of }
import ./contract { Terms }
import ./cover { Span }
import ./meter { CarStay }
import ./statement { Line, Statement }

// A month may have several bills, if its facts change after the first. Each has the whole month's
// statement, and asks for what the earlier ones didn't, which is a credit if it's negative.
pub type Bill {
  pub readonly issued: Moment,
  pub readonly statement: Statement,
  pub readonly due_cents: Int,
}

pub Bill is store.Row

pub type Refusal = month_not_over | doubtful_stays

// `cars` are the stays that are at least partly in the month.
pub fn refusal(cars: [CarStay], month: Span, now: Moment) -> Refusal? {
  claim (result == :month_not_over) == (now.ms() < month.end * 60_000)
  claim (result is none)
    == (month.end * 60_000 <= now.ms() and every car in cars {
      car.stay.ending is not :still_parked or month.end * 60_000 <= car.stay.last_seen.ms()
    })

  if minute_of(now) < month.end { return :month_not_over }
  has_doubt =
    cars.any(it => it.stay.ending is :still_parked and minute_of(it.stay.last_seen) < month.end)
  if has_doubt { :doubtful_stays } else { none }
}

// `billed_cents` is what the month's earlier bills came to.
pub fn issue(cars: [CarStay], month: Span, terms: Terms, billed_cents: Int, now: Moment) -> Bill {
  claim fails == (refusal(cars, month, now) is not none)
  claim if succeeds { result.statement.is_right_for(cars, month, terms) }
  claim if succeeds {
    billed_cents + result.due_cents == result.statement.total_cents
  }

  claim if succeeds { month.end * 60_000 <= now.ms() }
  claim if succeeds {
    every line in result.statement.lines { is_between_sightings(line) }
  }

  if refusal(cars, month, now) is some(reason) { fail reason }
  drawn_up = statement.draw_up(cars, month, terms)
  Bill { issued: now, statement: drawn_up, due_cents: drawn_up.total_cents - billed_cents }
}

// No minute is billed, or holds a space, unless the car was seen both before it and after it.
spec fn is_between_sightings(line: Line) -> Bool {
  stay = line.usage.car.stay
  every minute: Int {
    if line.usage.split.is_parked(minute) {
      minute_of(stay.began) <= minute < minute_of(stay.last_seen)
    }
  }
}
