// These tests break each rule in `State.rules` on purpose. The routes never do, so nothing else
// would notice if a rule were weakened or removed.
import ./cover { Span }
import ./names { Plate }
import ./parking { Car, Report }
import ./stays { Sighting }
import ./sweep { Sweep }

const february = YearMonth { year: 2027, month: 2 }
const january = YearMonth { year: 2027, month: 1 }

fn one_space_at(rent: contract.Price) -> Terms {
  Terms { spaces: 1, rent_cents_per_space: rent, near_cents_per_day: 0, remote_cents_per_day: 0 }
}

// A bill for one space and no cars.
fn bill_for(rent: contract.Price, billed_cents: Int) -> Bill {
  bill.issue(
    [],
    Span { start: 0, end: 0 },
    one_space_at(rent),
    billed_cents,
    Moment.epoch(),
  ) catch _ {
    panic("nothing is in doubt")
  }
}

fn car() -> Car {
  Car { airline: "kite", plate: Plate.read("AB1") else panic("that's a plate") }
}

// Starts from a State with one lot, one report, two months' terms, and one bill for 100 cents.
fn is_allowed(make_edit: fn(edit State)) -> Bool {
  var before = State {}
  before.lots.insert("north", Lot { zone: :near })
  sighting = Sighting { at: Moment.epoch(), lot: "north", seen: :entry }
  before.parking.add(car(), "1", Report { sighting, by: "gate", received: Moment.epoch() })
  for month in [january, february] { before.terms.insert(("kite", month), one_space_at(100)) }
  before.bills.insert(("kite", february, 1), bill_for(100, 0))
  var after = copy before, tx = saved_state.fake_tx("operator", Moment.epoch())
  make_edit(edit after)
  saved_state.run_rules(before, after, edit tx)
  tx.broken_rule is none
}

test "a manager changes nothing, whichever route lets them in" {
  for (grant, may_write) in [(Grant.manager("kite"), false), (Grant.gate("north"), true)] {
    var before = State {}
    before.keys.insert("key", AccessKey { hash: "", holder: "Ann", grant })
    var after = copy before, tx = saved_state.fake_tx("key", Moment.epoch())
    after.airlines.insert("kite", Airline { title: "Kite Air" })
    saved_state.run_rules(before, after, edit tx)
    expect (tx.broken_rule is none) == may_write
  }
}

test "a lot never changes" {
  expect is_allowed(state => state.lots.put("field", Lot { zone: :remote }))
  expect not is_allowed(state => state.lots.put("north", Lot { zone: :remote }))
  expect not is_allowed(state => state.lots.remove("north"))
}

test "a month that had terms still has some" {
  expect is_allowed(state => state.terms.remove(("kite", february)))
  expect is_allowed(state => state.terms.put(("kite", january), one_space_at(120)))
  expect not is_allowed(state => state.terms.remove(("kite", january)))
  expect not is_allowed(state => {
    state.terms.clear()
    state.terms.put(("ibis", january), one_space_at(100))
  })
}

test "a report is never removed" {
  expect is_allowed(state => state.parking.withdraw(car(), "1", Moment.epoch()) catch _ {
    panic("it has that report")
  })

  expect not is_allowed(state => state.parking = Parking())
}

test "a sweep is never removed" {
  var before = State {}, tx = saved_state.fake_tx("operator", Moment.epoch())
  empty = Sweep { plates: Set(), by: "attendant", received: Moment.epoch() }
  before.parking.add_sweep(("north", Moment.epoch(), "1"), empty)
  saved_state.run_rules(before, State {}, edit tx)
  expect tx.broken_rule is not none
}

test "an issued bill never changes" {
  expect not is_allowed(state => state.bills.put(("kite", february, 1), bill_for(120, 0)))
  expect not is_allowed(state => state.bills.remove(("kite", february, 1)))
}

test "a month's second bill asks only for the difference" {
  expect is_allowed(state => state.bills.put(("kite", february, 2), bill_for(120, 100)))
  expect not is_allowed(state => state.bills.put(("kite", february, 2), bill_for(120, 0)))
}

test "a month's revisions are numbered from 1, with no gaps" {
  expect not is_allowed(state => state.bills.put(("kite", february, 3), bill_for(120, 100)))
  expect not is_allowed(state => state.bills.put(("lark", february, each(0, 2)), bill_for(120, 0)))
}
