import ./deck { Letter }
import ./hop { Width }
import ./plates { Plate }
import ./puzzle { Puzzle }
import ./spot { Pin }

// How many spots in a thousand of card A's copy fall outside the plate's target.
fn spill(plate: Plate, deck: Deck) -> Int {
  target = Target.of(Puzzle.of(plate).answer) else panic("it has no dead end")
  spots = copy_by(deck.cards[0], deck, target, 5000)
  1000 * spots.count(spot => not target.covers(spot)) / spots.size
}

test "the copy that a right card makes lies on the target" {
  for plate in Plate.all { expect spill(plate, Puzzle.of(plate).answer) <= 20 }
}

test "without its ban, a quarter of the lace's copy spills into the corner" {
  expect 200 < spill(:lace, Puzzle.of(:lace).dealt) < 270
}

// The triangle's pins, with copies that are small enough to lie apart, however C is turned.
fn islands(width: Width, is_mirrored: Bool, turn: Int) -> Deck {
  Deck.of([
    Card { letter: :a, pin: Pin { x: 200, y: 800 }, stride: :two_thirds },
    Card { letter: :b, pin: Pin { x: 800, y: 700 }, stride: :two_thirds },
    Card {
      letter: :c,
      pin: Pin { x: 400, y: 250 },
      stride: :three_quarters,
      turn,
      width,
      is_mirrored,
    },
  ]) else panic("it's a deck")
}

test "at any width, a ban takes just the banning card's part out of a copy" {
  (width, is_mirrored, turn) = (each(Width.all), each(false, true), each(0, 65))
  deck = islands(width, is_mirrored, turn)
  target = Target.of(deck) else panic("it has no dead end")

  // C's part is the top one, and B's is the one on the right below it.
  spots = target.spots[..2000]
  for (banning, kept) in [
    (Letter.c, spots.filter(spot => spot.y > 470.0)),
    (Letter.b, spots.filter(spot => spot.y < 470.0 or spot.x < 500.0)),
  ] {
    var banned = copy deck
    banned.put(Card { ..deck.cards[Int(banning)], bans: [:a] })
    expect copy_by(deck.cards[0], banned, target, 2000)
      == kept.map(it => deck.cards[0].hop().carry(it))
  }
}

test "a flat card's ban leaves in what's on its line, but beyond its ends" {
  // D's stalk stops at 775. Its line goes on up through the leaves, and those are all kept.
  var deck = Puzzle.of(:spleenwort).answer
  target = Target.of(deck) else panic("it has no dead end")
  deck.put(Card { ..deck.cards[3], bans: [:a] })
  hop = deck.cards[0].hop()
  traced = copy_by(deck.cards[0], deck, target, 5000)
  above = target.spots[..5000].filter(spot => (spot.x - 420.0).abs() < 1.0 and spot.y < 770.0)
  expect above.size > 10 and above.all(spot => traced.has(hop.carry(spot)))
  expect traced.size < 4950
}
