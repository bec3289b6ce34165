import ./deck { deck_with }
import ./plates { Plate }
import ./sketch
import ./spot { Pin }

test "the plates and the surprises are all fair puzzles" {
  set_time_limit(2m)
  for plate in Plate.all { expect flaw_in(Puzzle.of(plate).answer) is none }
  for seed in 0..30 { expect flaw_in(sketch.surprise(seed)) is none }
}

test "a deck that nobody could match is refused, with the reason" {
  expect flaw_in(deck_with([[:a]])) == some(:dead_end)
  expect flaw_in(deck_with([[:b, :c], [:a, :c], [:a, :b]])) == some(:unrepeatable)

  var wide = Puzzle.of(:dragon).answer
  wide.put(Card { ..wide.cards[0], pin: Pin { x: 0, y: 1000 } })
  expect flaw_in(wide) == some(:off_the_sheet) and from_link(deck_code.write(wide)) is none
}

test "one lucky trial doesn't make a split deck fair" {
  // A and B can each follow only itself. The target's flea picks B, and so does the first trial's.
  deck = deck_with([[:b], [:a]])
  expect [0, 1, 2].map(seed => Run.of(deck, seed)?.next) == [some(1), some(1), some(0)]
  expect flaw_in(deck) == some(:unrepeatable) and from_link(deck_code.write(deck)) is none
}

test "a link can't ask for a turn that the slider skips" {
  var deck = Puzzle.of(:fern).answer
  expect from_link(deck_code.write(deck)) == some(deck)
  deck.put(Card { ..deck.cards[0], turn: 4 })
  expect from_link(deck_code.write(deck)) is none
}

test "a friend gets the pins and nothing else" {
  expect puzzle_for(Puzzle.of(:star).answer).pegs == Puzzle.of(:star).pegs
  expect puzzle_for(Puzzle.of(:star).answer).dealt == Puzzle.of(:star).dealt
  expect puzzle_for(Puzzle.of(:fern).answer).dealt.cards
    .all(it => it.stride == :half and it.turn == 0)
}
