import ./building { deck_of }
import ./dare
import ./deck { Letter }
import ./fixtures { decoded, doily_code, target_of, with_card }
import ./hop { Width }
import ./plates { Plate }
import ./puzzle { Puzzle }
import ./sketch
import ./spot { Pin }

// How many spots in a thousand of card A's copy fall outside the plate's target.
fn spill(plate: Plate, deck: Deck) -> Int {
  target = target_of(Puzzle.of(plate).answer)
  spots = copy_by(deck.cards[0], deck, target, 5000)
  1000 * spots.count(spot => not target.covers(spot)) / spots.size
}

test "the copy that a right card makes lies on the target" {
  for plate in Plate.all { expect spill(plate, Puzzle.of(plate).answer) <= 20 }
}

test "without its ban, a quarter of the lace's copy spills into the corner" {
  expect 200 < spill(:lace, Puzzle.of(:lace).dealt) < 270
}

// The triangle's pins, with copies that are small enough to lie apart, however C is turned.
fn islands(width: Width, is_mirrored: Bool, turn: Int) -> Deck {
  deck_of([
    Card { letter: :a, pin: Pin { x: 200, y: 800 }, stride: :two_thirds },
    Card { letter: :b, pin: Pin { x: 800, y: 700 }, stride: :two_thirds },
    Card {
      letter: :c,
      pin: Pin { x: 400, y: 250 },
      stride: :three_quarters,
      turn,
      width,
      is_mirrored,
    },
  ])
}

test "at any width, a ban takes just the banning card's part out of a copy" {
  (width, is_mirrored, turn) = (each(Width.all), each(false, true), each(0, 65))
  deck = islands(width, is_mirrored, turn)
  target = target_of(deck)

  // C's part is the top one, and B's is the one on the right below it.
  spots = target.spots[..2000]
  for (banning, kept) in [
    (Letter.c, spots.filter(spot => spot.y > 470.0)),
    (Letter.b, spots.filter(spot => spot.y < 470.0 or spot.x < 500.0)),
  ] {
    banned = with_card(deck, Card { ..deck.cards[Int(banning)], bans: [:a] })
    expect copy_by(deck.cards[0], banned, target, 2000)
      == kept.map(it => deck.cards[0].hop().carry(it))
  }
}

test "a flat card's ban leaves in what's on its line, but beyond its ends" {
  // D's stalk stops at 775. Its line goes on up through the leaves, and those are all kept.
  answer = Puzzle.of(:spleenwort).answer
  target = target_of(answer)
  deck = with_card(answer, Card { ..answer.cards[3], bans: [:a] })
  hop = deck.cards[0].hop()
  traced = copy_by(deck.cards[0], deck, target, 5000)
  above = target.spots[..5000].filter(spot => (spot.x - 420.0).abs() < 1.0 and spot.y < 770.0)
  expect above.size > 10 and above.all(spot => traced.has(hop.carry(spot)))
  expect traced.size < 4950
}

// The page traces this many spots.
fn tracing(card: Card, deck: Deck, target: Target) -> List<Spot> {
  copy_by(card, deck, target, 12_000)
}

fn is_on_target(spots: [Spot], target: Target) -> Bool {
  100 * spots.count(spot => target.covers(spot)) >= 99 * spots.size
}

// The tracings are judged as a run's dust is, for strays and for gaps.
fn expect_true_tracings(deck: Deck) {
  target = target_of(deck)
  tracings = deck.cards.map(card => tracing(card, deck, target))
  for spots in tracings { expect spots.size > 0 and is_on_target(spots, target) }
  inked = Stencil(tracings.flat_map(it => it), 2)
  expect 100 * target.spots.count(spot => inked.covers(spot)) >= 99 * target.spots.size
}

test "the cards that drew a plate or a surprise each trace a part of it, and together all of it" {
  set_time_limit(5m)
  surprises = List.filled_by(100, seed => sketch.surprise(seed))
  expect surprises.count(deck => deck.cards.any(card => not card.bans.is_empty())) >= 25
  for deck in surprises + Plate.all.map(plate => Puzzle.of(plate).answer) + [decoded(doily_code)] {
    expect_true_tracings(deck)
  }
}

test "so do overlapping cards with bans, when one is narrowed, mirrored or flat" {
  set_time_limit(2m)
  (width, is_mirrored) = (each(Width.all), each(false, true))
  doily = decoded(doily_code)
  deck = with_card(doily, Card { ..doily.cards[0], width, is_mirrored })
  expect dare.flaw_in(deck) is none
  expect_true_tracings(deck)
}

test "where copies overlap, a card still spills if its turn is wrong or a ban on it is missing" {
  set_time_limit(2m)
  doily = decoded(doily_code)
  target = target_of(doily)
  for card in doily.cards {
    turned = with_card(doily, Card { ..card, turn: 5 })
    expect not is_on_target(tracing(Card { ..card, turn: 5 }, turned, target), target)

    for banned in card.bans {
      lax = with_card(doily, Card { ..card, bans: card.bans.filter(it => it != banned) })
      expect not is_on_target(tracing(lax.cards[Int(banned)], lax, target), target)
    }
  }
}

test "a deck with a dead end is traced too" {
  answer = Puzzle.of(:lace).answer
  target = target_of(answer)
  deck = with_card(answer, Card { ..answer.cards[0], bans: Letter.all[..4] })
  spots = tracing(deck.cards[0], deck, target)
  expect spots.size > 8000 and is_on_target(spots, target)
}
