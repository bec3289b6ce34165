import ./deck { deck_with }
import ./plates { Plate }
import ./sketch
import ./spot { Pin }

test "the plates and the surprises are all fair puzzles" {
  set_time_limit(2m)
  for plate in Plate.all { expect flaw_in(Puzzle.of(plate).answer) is none }
  for seed in 0..30 { expect flaw_in(sketch.surprise(seed)) is none }
}

test "a deck that nobody could match is refused, with the reason" {
  expect flaw_in(deck_with([[:a]])) == some(:dead_end)
  expect flaw_in(deck_with([[:b, :c], [:a, :c], [:a, :b]])) == some(:unrepeatable)

  var wide = Puzzle.of(:dragon).answer
  wide.put(Card { ..wide.cards[0], pin: Pin { x: 0, y: 1000 } })
  expect flaw_in(wide) == some(:off_the_sheet) and from_link(deck_code.write(wide)) is none
}

test "one lucky trial doesn't make a split deck fair" {
  // A and B can each follow only itself. The target's flea picks B, and so does the first trial's.
  deck = deck_with([[:b], [:a]])
  expect [0, 1, 2].map(seed => Run.of(deck, seed)?.next) == [some(1), some(1), some(0)]
  expect flaw_in(deck) == some(:unrepeatable) and from_link(deck_code.write(deck)) is none
}

// Each of these wins three trials by luck. The bans of the first split it in two, and its own cards
// match it 24 times in 40. The second hovers at the pass mark, and they match it 3 times in 40.
const lucky_codes: List<Text> = [
  "000e0000fc02b500b4010e05022d015200b4020d03023e012500b4",
  "0009400080013100b4010e0101de013200b402050101ce0076009b03000101fd022800dc0402000183028900b4050c000133037c00b406024400df00a900c3",
]

test "a deck that wins three trials by luck isn't sent, but a link that was sent still opens" {
  code = each(lucky_codes)
  deck = deck_code.parse(code) else panic("it's a deck")
  expect flaw_in(deck) is not none
  expect from_link(code) == some(deck)
}

test "a link can't ask for a turn that the slider skips" {
  var deck = Puzzle.of(:fern).answer
  expect from_link(deck_code.write(deck)) == some(deck)
  deck.put(Card { ..deck.cards[0], turn: 4 })
  expect from_link(deck_code.write(deck)) is none
}

test "a friend gets the pins and nothing else" {
  expect puzzle_for(Puzzle.of(:star).answer).pegs == Puzzle.of(:star).pegs
  expect puzzle_for(Puzzle.of(:star).answer).dealt == Puzzle.of(:star).dealt
  expect puzzle_for(Puzzle.of(:fern).answer).dealt.cards
    .all(it => it.stride == :half and it.turn == 0)
}
