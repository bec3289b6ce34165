// Working out how footprints came to be where they are.
import ./deck { Card, Letter }
import ./run { Run, start }
import ./spot { Spot }

pub const trail_length = 4

pub data Step { card: Card, from: Spot, to: Spot }

// The last few hops that led to the footprint at `index`, oldest first.
pub fn trail(run: Run, index: Size) -> List<Step> {
  require index < run.footprints.size
  claim result.size == min(index + 1, 4)
  claim every back in 0..result.size {
    identical(result[result.size - 1 - back].card, run.cards[run.footprints[index - back].card])
      and identical(result[result.size - 1 - back].to, run.footprints[index - back].spot)
  }

  // The steps join up, from the start or an earlier footprint, and each is a hop of its card.
  claim identical(result[0].from, if index < 4 { start } else { run.footprints[index - 4].spot })
  claim every i in 1..result.size { identical(result[i].from, result[i - 1].to) }
  claim every step in result { identical(step.to, step.card.hop().carry(step.from)) }

  size = min(index + 1, trail_length)
  List.filled_by(size, i => step_at(run, index + 1 - size + i))
}

fn step_at(run: Run, index: Size) -> Step {
  print = run.footprints[index]
  Step { card: run.cards[print.card], from: run.spot_before(index), to: print.spot }
}

// The last two cards before a footprint.
pub data Ending { first: Letter, second: Letter }

pub fn ending_at(run: Run, index: Size) -> Ending {
  require 1 <= index < run.footprints.size

  // They're the last two of its trail.
  spec steps = trail(run, index)
  claim result.first == steps[steps.size - 2].card.letter
  claim result.second == steps[steps.size - 1].card.letter

  Ending {
    first: run.cards[run.footprints[index - 1].card].letter,
    second: run.cards[run.footprints[index].card].letter,
  }
}

// Of the `total` footprints that had this ending, `strays` has the indexes of those that strayed.
pub data Suspect { key ending: Ending, strays: List<Size> = [], total: Int = 0 }

// Every ending that left a stray among the footprints from `first` on. The likeliest to stray comes
// first.
pub fn suspects(run: Run, strays: [Size], first: Size) -> List<Suspect> {
  require first >= 1, every index in strays { first <= index < run.footprints.size }

  // Every stray is blamed on its own ending, and on no other.
  claim every suspect in result {
    not suspect.strays.is_empty()
      and suspect.strays == strays.filter(index => ending_at(run, index) == suspect.ending)
  }

  claim every index in strays {
    any suspect in result { suspect.ending == ending_at(run, index) }
  }

  claim every suspect in result {
    suspect.total == times_ended(run, suspect.ending, first, run.hops())
  }

  var by_ending = Map<Ending, Suspect>()
  for index in first..run.hops() {
    invariant every key, suspect in by_ending {
      suspect.ending == key and suspect.strays.is_empty()
    }

    invariant every key: Ending {
      (by_ending.get(key)?.total else 0) == times_ended(run, key, first, index)
    }

    ending = ending_at(run, index)
    by_ending.get_or_insert(ending, Suspect { ending }).total += 1
  }

  for at, index in strays {
    invariant every key, suspect in by_ending { suspect.ending == key }
    invariant every key: Ending {
      (by_ending.get(key)?.total else 0) == times_ended(run, key, first, run.hops())
    }

    invariant every key, suspect in by_ending {
      suspect.strays == strays[..at].filter(it => ending_at(run, it) == key)
    }

    invariant every done in strays[..at] {
      by_ending.get(ending_at(run, done)) is some(suspect) and not suspect.strays.is_empty()
    }

    ending = ending_at(run, index)
    by_ending.get_or_insert(ending, Suspect { ending }).strays.push(index)
  }

  by_ending.values()
    .filter(suspect => not suspect.strays.is_empty())
    .sorted_by(it => (0.0 - F64(it.strays.size) / F64(it.total), 0 - it.total))
}

spec fn times_ended(run: Run, ending: Ending, from: Int, to: Int) -> Int {
  range_list(from, to).count(index => 1 <= index < run.hops() and ending_at(run, index) == ending)
}

// The footprint that someone who points at `spot` means. A stray that's close wins over a closer
// footprint that isn't one, since strays are what people are hunting.
pub fn footprint_near(run: Run, strays: [Size], spot: Spot) -> Size? {
  if nearest(run, strays, spot, 6.0) is some(stray) { return stray }
  nearest(run, List.filled_by(run.hops(), index => index), spot, 20.0)
}

fn nearest(run: Run, indexes: [Size], spot: Spot, reach: F64) -> Size? {
  index = try indexes.min_by(index => run.footprints[index].spot.squared_distance(spot))
  if run.footprints[index].spot.distance(spot) <= reach { index } else { none }
}
