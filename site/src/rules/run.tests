import ./building { deck_of }
import ./fixtures { deck_with, run_of }
import ./spot { Pin }

fn times_followed(run: Run, first: Size, second: Size) -> Int {
  var count = 0
  for i in 1..run.hops() {
    if run.footprints[i - 1].card == first and run.footprints[i].card == second { count += 1 }
  }

  count
}

test "a deck with a dead end doesn't start, even if no card leads to it" {
  expect Run.of(deck_with([[:b], [:a, :b]]), 1) is none
}

test "the flea walks a single card's footprints toward its pin" {
  deck = deck_of([Card { letter: :c, pin: Pin { x: 40, y: 220 } }])
  run = run_of(deck, 2)
  expect run.footprints.map(print => (print.spot.x, print.spot.y))
    == [(240.0, 420.0), (140.0, 320.0)]
  expect run.counts == [2]
}

test "a ban works one way only, and every pair that's allowed turns up" {
  run = run_of(deck_with([[:b], [], [:c]]), 3000)
  for first in 0..3 {
    for second in 0..3 {
      is_banned = (first, second) == (0, 1) or (first, second) == (2, 2)
      expect (times_followed(run, first, second) == 0) == is_banned
    }
  }
}

test "bans go by letter, and not by a card's place in the deck" {
  var deck = deck_with([[:c], [], []])
  deck.remove(:b)
  run = run_of(deck, 200)
  expect times_followed(run, 0, 1) == 0 and times_followed(run, 0, 0) > 0
}

test "cards are drawn in proportion to the area of their copies" {
  pin = Pin { x: 0, y: 0 }
  deck = deck_of([Card { letter: :a, pin }, Card { letter: :b, pin, stride: :three_quarters }])

  // A quarter against a sixteenth is four to one.
  expect 7800 < run_of(deck, 10_000).counts[0] < 8200
}

test "a seed repeats its run, and another seed doesn't" {
  deck = deck_with([[], [], []])
  expect run_of(deck, 50, seed: 7).footprints == run_of(deck, 50, seed: 7).footprints
  expect run_of(deck, 50, seed: 7).footprints != run_of(deck, 50, seed: 8).footprints
}

test "a count goes by the card's letter, and not by its place in the deck" {
  // B is gone, and A and C can only be followed by D, which can only be followed by itself.
  var deck = deck_with([[:a, :c], [], [:a, :c], [:a, :c]])
  deck.remove(:b)
  run = run_of(deck, 100)
  expect run.count_of(:d) >= 99 and run.count_of(:b) == 0
  expect run.count_of(:a) + run.count_of(:c) + run.count_of(:d) == 100
}

test "a run comes out the same however its hops are split among frames" (frames: List<u8>) {
  deck = deck_with([[:b], [], [:c]])
  var run = run_of(deck, 0)
  for hops in frames { run.hop_until(run.hops() + hops) }
  expect run.footprints == run_of(deck, frames.sum(hops => Int(hops))).footprints
}

test "a pick goes by the card's letter, and is refused if that card is gone or forbidden" {
  var deck = deck_with([[:c], [], [], []])
  deck.remove(:b)
  var run = run_of(deck, 0)
  var played = List<Letter>()
  for letter in [Letter.d, :b, :c, :a, :c, :g, :a, :d, :c] {
    if not run.pick(letter) { continue }
    run.hop()
    played.push(letter)
  }

  expect played == [:d, :c, :a, :a, :d, :c]
  expect run.footprints.map(print => print.card) == [2, 1, 0, 0, 2, 1] and run.counts == [2, 2, 2]
}

test "the flea keeps to a picked card's bans when it goes on by itself" (seed: u16) {
  var run = run_of(deck_with([[], [:a, :b], []]), 0, seed: seed)
  expect run.pick(:b)
  run.hop_until(2)
  expect run.footprints.map(print => print.card) == [1, 2]
}
