import ./plates { Plate }
import ./puzzle { Puzzle }

// How many spots in a thousand of card A's copy fall outside the plate's target.
fn spill(plate: Plate, deck: Deck) -> Int {
  target = Target.of(Puzzle.of(plate).answer) else panic("it has no dead end")
  spots = copy_by(deck.cards[0], deck, target, 5000)
  1000 * spots.count(spot => not target.covers(spot)) / spots.size
}

test "the copy that a right card makes lies on the target" {
  for plate in Plate.all { expect spill(plate, Puzzle.of(plate).answer) <= 20 }
}

test "without its ban, a quarter of the lace's copy spills into the corner" {
  expect 200 < spill(:lace, Puzzle.of(:lace).dealt) < 270
}
