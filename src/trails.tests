import random { Rng }
import ./gap_model { SentSweep }
import ./stories { stored }

const lots: [Str] = ["a", "b"]
const plates: List<Text> = ["A", "B", "C", "D", "E"]

fn draw_time(edit rng: Rng) -> Moment { Moment.epoch() + 1us * rng.below(16) }

fn draw_sweep(edit rng: Rng) -> SentSweep {
  listed = plates.filter(_ => rng.below(2) == 0)
  SentSweep { lot: lots[rng.below(2)], at: draw_time(edit rng), plates: listed }
}

fn draw_search(edit rng: Rng) -> Search {
  Search {
    plate: plates[rng.below(plates.size)],
    lot: lots[rng.below(2)],
    way: Way.all[rng.below(2)],
    start: draw_time(edit rng),
    end: if rng.below(2) == 0 { draw_time(edit rng) } else { none },
  }
}

// Follows one plate by itself, through a plain list.
fn expected_trail(search: Search, sent: [SentSweep]) -> Trail {
  standing = sent.filter(it => it.lot == search.lot and not it.is_withdrawn)
  all_times = Set.of(standing.map(it => it.at)).keys().sorted()
  times = if search.way is :forward {
    all_times.filter(at => at > search.start and not (search.end is some(end) and at >= end))
  } else {
    all_times
      .filter(at => at < search.start and not (search.end is some(end) and at <= end))
      .reversed()
  }

  var reached = search.start, missed = List<Moment>()
  for at in times {
    if missed.size == 2 { break }
    if standing.any(it => it.at == at and it.plates.has(search.plate)) {
      reached = at
      missed.clear()
    } else {
      missed.push(at)
    }
  }

  Trail { reached, first_miss: missed.first(), is_lost: missed.size == 2 }
}

test "a plate's trail is the same whichever others are followed with it" (seed: u32) {
  var rng = random.new(seed)
  for _ in 0..10 {
    sent = List.filled_by(rng.below(50), _ => {
      SentSweep { ..draw_sweep(edit rng), is_withdrawn: rng.below(6) == 0 }
    })

    searches = List.filled_by(rng.below(40), _ => draw_search(edit rng))
    expect follow(searches, stored(sent)) == Map.of(searches, it => (it, expected_trail(it, sent)))
  }
}

test "following again finds every trail that a sweep or a withdrawal changes" (seed: u32) {
  var rng = random.new(seed), sent = List<SentSweep>()
  searches = List.filled_by(30, _ => draw_search(edit rng))
  for _ in 0..60 {
    before = Map.of(searches, it => (it, expected_trail(it, sent)))
    changed = min(rng.below(3 * sent.size + 1), sent.size)  // A third are withdrawals.
    if changed < sent.size {
      sent[changed].is_withdrawn = true
    } else {
      sent.push(draw_sweep(edit rng))
    }

    SentSweep { lot, at, .. } = sent[changed]
    for way in Way.all {
      near = searches.filter(it => it.lot == lot and it.way == way and it.covers(at))
      again = follow_again(near.map(it => (it, before[it].reached)), lot, way, at, stored(sent))
      for search in near {
        expect (again.get(search) else before[search]) == expected_trail(search, sent)
      }
    }
  }
}
