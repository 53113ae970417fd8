// Prices a month's stays. A statement is what a bill would say if it were issued now.
import server/store
import ./calendar { minute_of, minutes_per_day }
import ./contract { Price, Terms, Zone }
import ./cover { Span, Split }
import ./meter { CarStay, Metered }
import ./stays { Stay }

pub data Line { usage: Metered, cents: Int }

// `period` is the month, or as much of it as has passed. The lines are in order of arrival.
pub type Statement {
  pub readonly period: Span,
  pub readonly terms: Terms,
  pub readonly lines: List<Line>,
  pub readonly rent_cents: Int,
  pub readonly total_cents: Int,
}

pub Statement is store.Row

pub fn draw_up(cars: [CarStay], period: Span, terms: Terms) -> Statement {
  claim result.is_right_for(cars, period, terms)

  lines = meter.measure(cars, period, terms.spaces)
    .map(usage => Line { usage, cents: price(usage.split, terms.overflow_rate(usage.car.zone)) })
  rent_cents = terms.spaces * terms.rent_cents_per_space
  Statement {
    period,
    terms,
    lines,
    rent_cents,
    total_cents: rent_cents + lines.sum(it => it.cents),
  }
}

// Whether the two have the same minutes at the same prices. A stay's other details don't count,
// such as that the car has left since, or where it stands in the line.
pub fn Statement.has_same_charges(self, other: Statement) -> Bool {
  if @period != other.period or @terms != other.terms { return false }
  (ours, theirs) = (@charges(), other.charges())
  ours == theirs or by_plate(ours) == by_plate(theirs)
}

type Charge = (Text, Split, Zone)

fn Statement.charges(self) -> List<Charge> {
  @lines
    .map(it => (it.usage.car.plate, it.usage.split, it.usage.car.zone))
    .filter(((_, split, _)) => split.start < split.end)
}

// A car's own stays are already in order.
fn by_plate(charges: [Charge]) -> List<Charge> { charges.sorted_by(it => it.0[..]) }

fn price(split: Split, cents_per_day: Price) -> Int {
  split.overflow_minutes() * cents_per_day / minutes_per_day
}

pub spec fn Statement.is_right_for(self, cars: [CarStay], period: Span, terms: Terms) -> Bool {
  @period == period
    and @terms == terms
    and is_permutation(@lines.map(it => it.usage).map(it => it.car), cars)
    and meter.is_metered(@lines.map(it => it.usage), period, terms.spaces)
    and (every line in @lines { adds_up(line.usage, period) and is_priced(line, terms) })
    and @rent_cents == terms.spaces * terms.rent_cents_per_space
    and @total_cents == @rent_cents + @lines.sum(it => it.cents)
}

spec fn adds_up(usage: Metered, period: Span) -> Bool {
  usage.split.covered_minutes() + usage.split.overflow_minutes()
    == length_in(usage.car.stay, period.start, period.end)
}

spec fn length_in(stay: Stay, start: Int, end: Int) -> Int {
  left = if stay.ending is :still_parked { end } else { min(end, minute_of(stay.last_seen)) }
  max(left - max(start, minute_of(stay.began)), 0)
}

// A stay that runs over several periods has each of its minutes in just one of them.
pub proof fn periods_add_up(stay: Stay, start: Int, middle: Int, end: Int) {
  require start <= middle <= end
  claim length_in(stay, start, middle) + length_in(stay, middle, end) == length_in(stay, start, end)
  claim if stay.ending is not :still_parked
      and start <= minute_of(stay.began)
      and minute_of(stay.last_seen) <= end {
    length_in(stay, start, end) == minute_of(stay.last_seen) - minute_of(stay.began)
  }
}

// Only overflow minutes are charged, at the rate for the lot's zone, rounded down to a cent.
spec fn is_priced(line: Line, terms: Terms) -> Bool {
  minutes = line.usage.split.covered_from - line.usage.split.start
  rate = match line.usage.car.zone {
    :near => terms.near_cents_per_day
    :remote => terms.remote_cents_per_day
  }

  0 <= line.cents * 1440 <= minutes * rate < (line.cents + 1) * 1440
}
