fn sweep_of(plates: [Text]) -> Sweep {
  Sweep { plates: Set.of(plates), by: "attendant", received: Moment.epoch() }
}

test "a sweep can be withdrawn, and not edited, restored or removed" {
  key = ("north", Moment.epoch(), "1")
  var before = Sweeps()
  before.add(key, sweep_of(["A1"]))
  var withdrawn = copy before, edited = copy before, removed = copy before
  _ = withdrawn.withdraw("north", "1", Moment.epoch())
  edited.rows.put(key, sweep_of(["A1", "B2"]))
  removed.rows.remove(key)
  expect withdrawn.keeps_all_of(before) and not before.keeps_all_of(withdrawn)
  expect not edited.keeps_all_of(before) and not removed.keeps_all_of(before)
}
