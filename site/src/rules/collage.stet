// One card's copy of the target. A deck is right when its cards' copies make up the target again.
import ./deck { Card, Deck }
import ./spot { Spot }
import ./stencil { Stencil }
import ./verdict { Target }

// Where `card` would carry the first `size` spots of the target. It leaves out those that the flea
// could only have reached by a card that bans this one.
pub fn copy_by(card: Card, deck: Deck, target: Target, size: Size) -> List<Spot> {
  banning = deck.cards.filter(other => not other.allows(card.letter))
  allowing = deck.cards.filter(other => other.allows(card.letter))
  hop = card.hop()
  if banning.is_empty() { return target.spots[..size].map(spot => hop.carry(spot)) }

  has_flat_card = deck.cards.any(other => other.width == :flat)
  pressed: Stencil? = if has_flat_card { pressed_flat(target) } else { none }
  target.spots[..size]
    .filter(
      spot => not could_reach(banning, spot, target, pressed)
        or could_reach(allowing, spot, target, pressed)
    )
    .map(spot => hop.carry(spot))
}

const middle = 500.0

// The target, pressed onto the upright line through the middle of the sheet.
fn pressed_flat(target: Target) -> Stencil {
  Stencil(target.spots.map(spot => Spot { x: middle, y: spot.y }), 1)
}

fn could_reach(cards: [Card], spot: Spot, target: Target, pressed: Stencil?) -> Bool {
  cards.any(card => {
    hop = card.hop()
    if hop.carry_back(spot) is some(from) { return target.covers(from) }

    // A flat card forgets how far across the flea stood. So it's enough that the spot is on the
    // card's line, and that some of the target is at the height that it came from.
    line = pressed else panic("the target is pressed whenever a card is flat")
    flattened = hop.swing_back(spot)
    line.covers(Spot { x: middle + flattened.x - hop.pin.x, y: flattened.y })
  })
}
