// One card's copy of the target. A deck is right when its cards' copies make up the target again.
import ./deck { Card, Deck }
import ./spot { Spot }
import ./verdict { Target }

// Where `card` would carry the first `size` spots of the target. It leaves out those that the flea
// could only have reached by a card that bans this one.
pub fn copy_by(card: Card, deck: Deck, target: Target, size: Size) -> List<Spot> {
  banning = deck.cards.filter(other => not other.allows(card.letter))
  allowing = deck.cards.filter(other => other.allows(card.letter))
  hop = card.hop()
  target.spots[..size]
    .filter(spot => not could_reach(banning, spot, target) or could_reach(allowing, spot, target))
    .map(spot => hop.carry(spot))
}

fn could_reach(cards: [Card], spot: Spot, target: Target) -> Bool {
  cards.any(card => card.hop().carry_back(spot) is some(from) and target.covers(from))
}
