import ./fixtures { deck_with, run_of, target_of }
import ./puzzle { Puzzle }
import ./verdict { warm_up_hops }

test "replaying a trail's cards lands on its footprint" {
  run = run_of(Puzzle.of(:fern).answer, 60)
  for index in 0..60 {
    steps = trail(run, index)
    var spot = steps[0].from
    for step in steps { spot = step.card.hop().carry(spot) }
    expect spot == run.footprints[index].spot
  }

  expect trail(run, 1).size == 2 and trail(run, 1)[0].from == start
}

test "the fog's worst endings are the four that the lace forbids" {
  puzzle = Puzzle.of(:lace)
  run = run_of(puzzle.dealt, 40_000)
  verdict = target_of(puzzle.answer).judge(run)
  found = suspects(run, verdict.strays, warm_up_hops)
  expect found.size == 16 and found[..4].all(it => it.ending.first == it.ending.second)
  expect found.sum(it => it.strays.size) == verdict.strays.size
  expect found.sum(it => it.total) == verdict.judged
}

test "an ending is in the order that its cards were played, and a clean one isn't a suspect" {
  // These cards go round A, B, C.
  run = run_of(deck_with([[:a, :c], [:a, :b], [:b, :c]]), 13)
  after_b = List.filled_by(12, i => Size(i + 1)).filter(i => run.footprints[i].card == 1)
  ending = Ending { first: :a, second: :b }
  expect suspects(run, after_b[..3], 1) == [Suspect { ending, strays: after_b[..3], total: 4 }]
}

test "pointing finds the nearest footprint, but prefers a stray that's close" {
  // The footprints halve their way to (0, 900), and the last three are about 4, 2 and 1 from it.
  run = run_of(deck_with([[]]), 9)
  pin = Spot { x: 0.0, y: 900.0 }
  expect footprint_near(run, [], pin) == some(8)
  expect footprint_near(run, [0, 6], pin) == some(6)
  expect footprint_near(run, [0], pin) == some(8)
  expect footprint_near(run, [], Spot { x: 900.0, y: 100.0 }) is none
}

test "endings are ranked by the share that strays, and then by how common they are" (
  seed: u8,
  picks: List<u8>,
) {
  run = run_of(deck_with([[], [], []]), 30, seed: seed)
  strays = Set.of(picks.map(pick => Size(1 + pick % 29))).keys().sorted()
  found = suspects(run, strays, 1)
  for i in 1..found.size {
    (above, below) = (found[i - 1], found[i])
    lead = above.strays.size * below.total - below.strays.size * above.total
    expect lead > 0 or (lead == 0 and above.total >= below.total)
  }
}

test "a stray is found from 6 units away, and any other footprint from 20" {
  // The footprints are (220, 760) and (110, 830).
  run = run_of(deck_with([[]]), 2)
  expect footprint_near(run, [], Spot { x: 110.0, y: 850.0 }) == some(1)
  expect footprint_near(run, [], Spot { x: 110.0, y: 850.5 }) is none

  // By now the footprints are at the pin, (0, 900). The seventh is at (3.4375, 897.8125).
  longer = run_of(deck_with([[]]), 12)
  expect footprint_near(longer, [6], Spot { x: -2.5, y: 897.8125 }) == some(6)
  expect footprint_near(longer, [6], Spot { x: -2.7, y: 897.8125 }) == some(11)
}
