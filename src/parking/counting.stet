// Which of a car's reports count: those that are neither withdrawn nor double reads.
part of parking

// The sightings of the car that haven't been withdrawn.
fn Parking.standing(self, car: CarKey) -> List<Sighting> {
  claim every sighting in result {
    any (key, report) in @reports.entries() {
      (key.0, key.1) == car and report.withdrawn is none and report.sighting == sighting
    }
  }

  claim every (key, report) in @reports.entries() {
    if (key.0, key.1) == car and report.withdrawn is none { result.has(report.sighting) }
  }

  reports = @reports.all().under(car).values()
  reports.filter(it => it.withdrawn is none).map(it => it.sighting)
}

// The same sightings, each with the id of its report.
fn Parking.standing_reports(self, car: CarKey) -> List<(Text, Sighting)> {
  rows = @reports.all().under(car).to_list().filter(((_, report)) => report.withdrawn is none)
  rows.map((((_, _, id), report)) => (id, report.sighting))
}

// The standing sightings that aren't double reads. The stays and disputed trips follow from these.
fn Parking.counted(self, car: CarKey) -> List<Sighting> {
  claim doubles.has_no_doubles(result) and every it in result { @standing(car).has(it) }
  claim every it in @standing(car) {
    result.has(it) or any first in result { doubles.is_double_of(it, first, result) }
  }

  doubles.read(@standing(car)).counted
}

// The same sightings, each with the id of its report.
pub fn Parking.counted_reports(self, car: CarKey) -> List<(Text, Sighting)> {
  var reports = @standing_reports(car)
  double_of = doubles.read(reports.map(((_, sighting)) => sighting)).double_of
  reports.retain(((_, sighting)) => not double_of.has(sighting))
  reports
}

// Returns the id of each of the car's double reads, with that of the event that counts for it.
pub fn Parking.double_reads(self, car: Car) -> Map<Text, Text> {
  ids = Map.of(@standing_reports(car.key()), ((id, sighting)) => (sighting, id))
  var found = Map<Text, Text>()
  for double, first in doubles.read(ids.keys()).double_of {
    (some(id), some(first_id)) = (ids.get(double), ids.get(first)) else panic("both were reported")
    found[id] = first_id
  }

  found
}
