// Decides which of an airline's cars the contract covers, minute by minute.
//
// Think of the parked cars as a line, in order of arrival, of which the first `spaces` are covered.
// A car only ever moves up the line, so it overflows for a while and is then covered until it
// leaves.

// Counted from the start of 1970, in UTC. Every Moment is in range.
pub type Minute = Int where -(1 << 40) <= it <= 1 << 40

// The minutes from `start` up to `end`, which isn't one of them.
pub data Span { start: Minute, end: Minute } where start <= end

// A span that overflows before `covered_from`, and is covered from then on.
pub data Split { start: Minute, covered_from: Minute, end: Minute }
  where start <= covered_from <= end

pub fn Split.overflow_minutes(self) -> Int { @covered_from - @start }
pub fn Split.covered_minutes(self) -> Int { @end - @covered_from }

pub spec fn Split.is_parked(self, minute: Int) -> Bool { @start <= minute < @end }
pub spec fn Split.is_overflow(self, minute: Int) -> Bool { @start <= minute < @covered_from }
pub spec fn Split.is_covered(self, minute: Int) -> Bool { @covered_from <= minute < @end }

// Splits each car's span. The spans are in the order that the cars arrived.
pub fn allot(spans: [Span], spaces: Size) -> List<Split> {
  require every i in 1..spans.size { spans[i - 1].start <= spans[i].start }
  claim result.size == spans.size
  claim every i, span in spans { result[i].start == span.start and result[i].end == span.end }
  claim is_fair(result, spaces)

  var splits = List<Split>()

  // When each space is next free. One that has never been used isn't listed.
  var free_at = Heap<Minute>()
  for done, span in spans {
    invariant splits.size == done
    invariant every i in 0..done {
      splits[i].start == spans[i].start and splits[i].end == spans[i].end
    }

    invariant is_fair(splits, spaces)
    invariant is_heap(free_at.items(), (a, b) => a < b) and free_at.size <= spaces
    invariant every minute: Int {
      free_at.items().count(end => minute < end) == min(spaces, splits.count(it => minute < it.end))
    }

    var covered_from = span.end
    if free_at.size < spaces {
      covered_from = span.start
      free_at.push(span.end, (a, b) => a < b)
    } else if free_at.peek() is some(first_free) and first_free < span.end {
      covered_from = max(span.start, first_free)
      free_at.replace_first(span.end, (a, b) => a < b)
    }

    splits.push(Split { start: span.start, covered_from, end: span.end })
  }

  splits
}

pub spec fn is_fair(splits: [Split], spaces: Int) -> Bool {
  fills_the_spaces(splits, spaces) and keeps_the_line(splits)
}

// Covered cars never outnumber the spaces, and no car overflows while a space is free.
spec fn fills_the_spaces(splits: [Split], spaces: Int) -> Bool {
  every minute: Int {
    splits.count(it => it.is_covered(minute))
      == min(spaces, splits.count(it => it.is_parked(minute)))
  }
}

// No car is covered while one that arrived before it is still waiting.
spec fn keeps_the_line(splits: [Split]) -> Bool {
  every later in 0..splits.size {
    every earlier in 0..later {
      every minute: Int {
        not (splits[earlier].is_overflow(minute) and splits[later].is_covered(minute))
      }
    }
  }
}
