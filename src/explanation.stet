// Lays out a statement for a manager, so that each car's minutes and cents can be followed.
import json { Json }
import ./calendar { start_of_minute }
import ./cars { StayReply }
import ./contract { Terms, Zone }
import ./cover { Minute }
import ./meter
import ./statement { Line, Statement }

data Minutes is Json { start: Moment, end: Moment, minutes: Int }

// `overflow` or `covered` is left out if it has no minutes.
data StayCharge is Json {
  stay: StayReply,
  zone: Zone,
  overflow: Minutes?,
  covered: Minutes?,
  cents_per_day: Int,
  cents: Int,
}

data CarCharge is Json {
  plate: Text,
  covered_minutes: Int,
  overflow_minutes: Int,
  cents: Int,
  stays: List<StayCharge>,
}

pub data Explanation is Json {
  start: Moment,
  end: Moment,
  terms: Terms,
  rent_cents: Int,
  overflow_cents: Int,
  total_cents: Int,
  cars: List<CarCharge>,
}

pub fn explain(statement: Statement) -> Explanation {
  by_plate = statement.lines.group_by(it => it.usage.car.plate)
  cars = by_plate.map((plate, lines) => CarCharge {
    plate,
    covered_minutes: lines.sum(it => it.usage.split.covered_minutes()),
    overflow_minutes: lines.sum(it => it.usage.split.overflow_minutes()),
    cents: lines.sum(it => it.cents),
    stays: lines.map(line => explain_line(line, statement.terms)),
  })

  Explanation {
    start: start_of_minute(statement.period.start),
    end: start_of_minute(statement.period.end),
    terms: statement.terms,
    rent_cents: statement.rent_cents,
    overflow_cents: statement.total_cents - statement.rent_cents,
    total_cents: statement.total_cents,
    cars: cars.sorted_by(it => it.plate[..]),
  }
}

fn explain_line(line: Line, terms: Terms) -> StayCharge {
  meter.Metered { car, split } = line.usage
  StayCharge {
    stay: StayReply.of(car.stay),
    zone: car.zone,
    overflow: between(split.start, split.covered_from),
    covered: between(split.covered_from, split.end),
    cents_per_day: terms.overflow_rate(car.zone),
    cents: line.cents,
  }
}

fn between(start: Minute, end: Minute) -> Minutes? {
  if start == end { return none }
  Minutes { start: start_of_minute(start), end: start_of_minute(end), minutes: end - start }
}
