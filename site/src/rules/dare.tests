import random { Rng }
import ./building { deck_of }
import ./deck { Letter }
import ./fixtures { deck_with, decoded, fingerprint, run_of, target_of, triangle_code, with_card }
import ./hop { Stride }
import ./plates { Plate }
import ./sketch
import ./spot { Coordinate, Pin }

test "the plates and the surprises are all fair puzzles" {
  set_time_limit(2m)
  for plate in Plate.all {
    // A friend who was given the triangle's pins would have nothing left to find.
    flaw: Flaw? = if plate == :triangle { :already_solved } else { none }
    expect flaw_in(Puzzle.of(plate).answer) == flaw
  }

  for seed in 0..30 { expect flaw_in(sketch.surprise(seed)) is none }
}

test "a surprise's six cards aren't two rings that never meet" {
  expect flaw_in(sketch.surprise(58)) is none
}

test "a deck that nobody could match is refused, with the reason" {
  expect flaw_in(deck_with([[:a]])) == some(:dead_end)
  expect flaw_in(deck_with([[:b, :c], [:a, :c], [:a, :b]])) == some(:unrepeatable)

  dragon = Puzzle.of(:dragon).answer
  wide = with_card(dragon, Card { ..dragon.cards[0], pin: Pin { x: 0, y: 1000 } })
  expect flaw_in(wide) == some(:off_the_sheet) and from_link(deck_code.write(wide)) is none
}

test "one lucky trial doesn't make a split deck fair" {
  // A and B can each follow only itself. The target's flea picks B, and so does the first trial's.
  deck = deck_with([[:b], [:a]])
  expect [0, 1, 2].map(seed => Run.of(deck, seed)?.next) == [some(1), some(1), some(0)]
  expect flaw_in(deck) == some(:unrepeatable) and from_link(deck_code.write(deck)) is none
}

// Each of these wins three trials by luck. The bans of the first split it in two, and its own cards
// match it 24 times in 40. The second hovers at the pass mark, and they match it 3 times in 40.
const lucky_codes: List<Text> = [
  "000e0000fc02b500b4010e05022d015200b4020d03023e012500b4",
  "0009400080013100b4010e0101de013200b402050101ce0076009b03000101fd022800dc0402000183028900b4050c000133037c00b406024400df00a900c3",
]

test "a deck that wins three trials by luck isn't sent, but a link that was sent still opens" {
  code = each(lucky_codes)
  deck = decoded(code)
  expect flaw_in(deck) is not none
  expect from_link(code) == some(deck)
}

// A friend who finds the very same cards has to match the picture, run after run. Enough of the
// decks have to be sent, or refusing them all would pass.
fn expect_fair_if_sent(decks: [Deck], least_sent: Int) {
  sent = decks.filter(deck => flaw_in(deck) is none)
  expect sent.size >= least_sent
  for deck in sent {
    target = target_of(deck)
    for seed in 100..120 {
      expect target.judge(run_of(deck, hops_in_a_run, seed: seed)).is_match()
    }
  }
}

// Two to four cards, with so many bans that they often fall into parts.
fn tangled_deck(edit rng: Rng) -> Deck {
  letters = Letter.all[..rng.between(2, 4)]
  var cards = List<Card>()
  for letter in letters {
    pin = Pin { x: rng.between(100, 900), y: rng.between(100, 900) }
    stride = Stride.all[rng.below(Stride.all.size)]
    bans = letters.filter(next => next != letter and rng.below(5) > 0)
    cards.push(Card { letter, pin, stride, bans })
  }

  deck_of(cards)
}

test "however its bans divide it, a deck that's sent is matched by its own cards" {
  set_time_limit(3m)
  var rng = random.new(1)
  expect_fair_if_sent(List.filled_by(60, _ => tangled_deck(edit rng)), 10)
}

// Two cards that turn, moved right until about this many of 40,000 footprints fall off the sheet.
fn overhanging_deck(overhang: Size, edit rng: Rng) -> Deck? {
  cards = [(Letter.a, 400), (Letter.b, 600)].map(((letter, y)) => {
    Card { letter, pin: Pin { x: 500, y }, stride: :quarter, turn: 5 * rng.between(-12, 12) }
  })

  across = (try Target.of(try Deck.of(cards))).spots.map(spot => spot.x).sorted()
  x = try Coordinate.of(try (1500.0 - across[across.size - overhang]).round().to_int())
  Deck.of(cards.map(card => Card { ..card, pin: Pin { ..card.pin, x } }))
}

test "however near the pass mark it comes, a deck that's sent is matched by its own cards" {
  set_time_limit(3m)
  var rng = random.new(1)
  decks = List.filled_by(40, i => overhanging_deck(100 + 3 * i, edit rng)).filter_map(it => it)
  expect_fair_if_sent(decks, 5)
}

test "a link can't ask for a turn that the slider skips" {
  fern = Puzzle.of(:fern).answer
  expect from_link(deck_code.write(fern)) == some(fern)
  expect from_link(deck_code.write(with_card(fern, Card { ..fern.cards[0], turn: 4 }))) is none
}

test "a friend gets the pins and nothing else" {
  expect puzzle_for(Puzzle.of(:star).answer).pegs == Puzzle.of(:star).pegs
  expect puzzle_for(Puzzle.of(:star).answer).dealt == Puzzle.of(:star).dealt
  expect puzzle_for(Puzzle.of(:fern).answer).dealt.cards
    .all(it => it.stride == :half and it.turn == 0)
  expect puzzle_for(Puzzle.of(:spleenwort).answer).dealt.cards
    .all(it => it.width == :full and not it.is_mirrored)
}

test "a link with widths and mirrors opens whole, and not if it's cut short at any character" {
  deck = Puzzle.of(each(Plate.coast, Plate.spleenwort)).answer
  (size, code) = (deck.cards.size, deck_code.write(deck))
  expect query_for(deck) == "cards={size}&dare={code}" and from_link(code, size: size) == some(deck)
  for kept in 0..code.size { expect from_link(code[..kept], size: size) is none }
}

test "links from before widths keep their pictures, and the codes that they're saved under" {
  first_sketch = "000c0001f4006400b4010c00034e02bc00b4020c00009a02bc00b403020001f401f400c8"
  newer = from_link(first_sketch, size: 4) else panic("it doesn't open")
  older = from_link(triangle_code) else panic("it doesn't open")
  expect fingerprint(newer) == "80170605.246 79985490.520"
  expect fingerprint(older) == "80169218.018 101313678.613"
  expect deck_code.write(newer) == first_sketch and deck_code.write(older) == triangle_code
}
