fn covered_from(spans: [(Minute, Minute)], spaces: Size) -> List<Int> {
  allot(spans.map(((start, end)) => Span { start, end }), spaces).map(it => Int(it.covered_from))
}

test "a freed space goes to the car that has waited longest" {
  expect covered_from([(0, 10), (2, 30), (4, 40)], 1) == [0, 10, 30]
}

test "a car that leaves while it waits frees nothing" {
  expect covered_from([(0, 20), (2, 5), (4, 40)], 1) == [0, 5, 20]
}

test "a car that arrives as a space is freed doesn't jump the line" {
  expect covered_from([(0, 10), (5, 20), (10, 30)], 1) == [0, 10, 20]
  expect covered_from([(0, 10), (10, 30)], 1) == [0, 10]
}

test "with no spaces every minute overflows, and with plenty none does" {
  expect covered_from([(0, 10), (0, 0), (2, 30)], 0) == [10, 0, 30]
  expect covered_from([(0, 10), (0, 0), (2, 30)], 9) == [0, 0, 2]
}
