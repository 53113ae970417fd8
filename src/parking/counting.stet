// Which of a car's reports count: those that are neither withdrawn nor double reads.
part of parking

// The sightings of the car that haven't been withdrawn.
fn standing(reports: Reports, car: CarKey) -> List<Sighting> {
  claim every sighting in result {
    any (key, report) in reports.entries() {
      (key.0, key.1) == car and report.withdrawn is none and report.sighting == sighting
    }
  }

  claim every (key, report) in reports.entries() {
    if (key.0, key.1) == car and report.withdrawn is none { result.has(report.sighting) }
  }

  reports.all().under(car).values().filter(it => it.withdrawn is none).map(it => it.sighting)
}

// The standing sightings that aren't double reads. The stays and disputed trips follow from these.
fn counted(reports: Reports, car: CarKey) -> List<Sighting> {
  claim doubles.has_no_doubles(result) and every it in result { standing(reports, car).has(it) }
  claim every it in standing(reports, car) {
    result.has(it) or any first in result { doubles.is_double_of(it, first, result) }
  }

  doubles.read(standing(reports, car)).counted
}

// Returns the car's sightings that count.
pub fn Parking.sightings_of(self, car: CarKey) -> List<Sighting> { counted(@reports, car) }

// The id of the report of each of the car's sightings. There's only one, since a repeat isn't
// saved.
pub fn Parking.report_ids(self, car: CarKey) -> Map<Sighting, Text> {
  var ids = Map<Sighting, Text>()
  for row in @reports.all().under(car) { ids.put(row.read(it => copy it.sighting), row.key().2) }

  ids
}

// Returns the id of each of the car's double reads, with that of the event that counts for it.
pub fn Parking.double_reads(self, car: Car) -> Map<Text, Text> {
  ids = @report_ids(car.key())
  double_of = doubles.read(standing(@reports, car.key())).double_of
  Map.of_pairs(double_of.map((double, first) => (copy ids[double], copy ids[first])))
}
