// Lays out a statement for a manager, so that each car's minutes and cents can be followed.
import json { Json }
import ./calendar { start_of_minute }
import ./cars { StayReply }
import ./contract { Terms, Zone }
import ./cover { Minute }
import ./meter
import ./statement { Line, Statement }

data Minutes is Json { start: Moment, end: Moment, minutes: Int }

// `overflow` or `covered` is left out if it has no minutes.
data StayCharge is Json {
  stay: StayReply,
  zone: Zone,
  overflow: Minutes?,
  covered: Minutes?,
  cents_per_day: Int,
  cents: Int,
}

data CarCharge is Json {
  plate: Text,
  covered_minutes: Int,
  overflow_minutes: Int,
  cents: Int,
  stays: List<StayCharge>,
}

pub data Explanation is Json {
  start: Moment,
  end: Moment,
  terms: Terms,
  rent_cents: Int,
  overflow_cents: Int,
  total_cents: Int,
  cars: List<CarCharge>,
}

pub fn explain(statement: Statement) -> Explanation {
  claim (result.terms, result.rent_cents, result.total_cents)
    == (statement.terms, statement.rent_cents, statement.total_cents)
  claim result.rent_cents + result.overflow_cents == result.total_cents
  claim result.cars.sum(it => it.cents) == statement.lines.sum(it => it.cents)
  claim every line in statement.lines {
    any car in result.cars { car.plate == line.usage.car.plate }
  }

  claim every car in result.cars {
    shows_lines(car, statement.lines.filter(it => it.usage.car.plate == car.plate), statement.terms)
  }

  by_plate = statement.lines.group_by(it => it.usage.car.plate)
  cars = by_plate.map((plate, lines) => explain_car(plate, lines, statement.terms))
  proof sum_by_groups(statement.lines, it => it.usage.car.plate, by_plate, it => it.cents)

  Explanation {
    start: start_of_minute(statement.period.start),
    end: start_of_minute(statement.period.end),
    terms: statement.terms,
    rent_cents: statement.rent_cents,
    overflow_cents: statement.total_cents - statement.rent_cents,
    total_cents: statement.total_cents,
    cars: cars.sorted_by(it => it.plate[..]),
  }
}

fn explain_car(plate: Str, lines: [Line], terms: Terms) -> CarCharge {
  claim result.plate == plate and shows_lines(result, lines, terms)

  CarCharge {
    plate,
    covered_minutes: lines.sum(it => it.usage.split.covered_minutes()),
    overflow_minutes: lines.sum(it => it.usage.split.overflow_minutes()),
    cents: lines.sum(it => it.cents),
    stays: lines.map(line => explain_line(line, terms)),
  }
}

fn explain_line(line: Line, terms: Terms) -> StayCharge {
  claim shows_line(result, line, terms)

  meter.Metered { car, split } = line.usage
  StayCharge {
    stay: StayReply.of(car.stay),
    zone: car.zone,
    overflow: between(split.start, split.covered_from),
    covered: between(split.covered_from, split.end),
    cents_per_day: terms.overflow_rate(car.zone),
    cents: line.cents,
  }
}

fn between(start: Minute, end: Minute) -> Minutes? {
  if start == end { return none }
  Minutes { start: start_of_minute(start), end: start_of_minute(end), minutes: end - start }
}

// The car has one entry for each line, and its totals are theirs.
spec fn shows_lines(car: CarCharge, lines: [Line], terms: Terms) -> Bool {
  car.stays.size == lines.size
    and (every i, line in lines { shows_line(car.stays[i], line, terms) })
    and car.covered_minutes == lines.sum(it => it.usage.split.covered_minutes())
    and car.overflow_minutes == lines.sum(it => it.usage.split.overflow_minutes())
    and car.cents == lines.sum(it => it.cents)
}

spec fn shows_line(charge: StayCharge, line: Line, terms: Terms) -> Bool {
  meter.Metered { car, split } = line.usage
  charge.stay.shows(car.stay)
    and charge.zone == car.zone
    and shows_minutes(charge.overflow, split.start, split.covered_from)
    and shows_minutes(charge.covered, split.covered_from, split.end)
    and charge.cents_per_day == terms.overflow_rate(car.zone)
    and charge.cents == line.cents
}

spec fn shows_minutes(shown: Minutes?, start: Int, end: Int) -> Bool {
  span = shown else return start == end
  span.start.ms() == start * 60_000
    and span.end.ms() == end * 60_000
    and span.minutes == end - start
}
