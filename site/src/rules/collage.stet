// One card's copy of the target. A deck is right when its cards' copies make up the target again.
import ./deck { Card, Deck, Letter }
import ./run { Run }
import ./spot { Spot }
import ./stencil { Stencil }
import ./verdict { Target, dust_seed, warm_up_hops }

// Where `card` would carry the first `size` spots of the target. It leaves out those that the flea
// could only have reached by a card that bans this one.
pub fn copy_by(card: Card, deck: Deck, target: Target, size: Size) -> List<Spot> {
  banning = deck.cards.filter(other => not other.allows(card.letter))
  allowing = deck.cards.filter(other => other.allows(card.letter))
  hop = card.hop()
  if banning.is_empty() { return target.spots[..size].map(spot => hop.carry(spot)) }

  has_flat_card = deck.cards.any(other => other.width == :flat)
  pressed: Stencil? = if has_flat_card { pressed_flat(target) } else { none }
  (open, barred) = rehearse(deck, card.letter, size)
  target.spots[..size]
    .filter(spot => {
      if not could_reach(banning, spot, target, pressed) { return true }

      // Where copies overlap, one hop back can't tell which card comes here, as that depends on the
      // bans before it. So the deck's own flea has the last word, if it comes near.
      could_reach(allowing, spot, target, pressed)
        and (open.covers(spot) or not barred.covers(spot))
    })
    .map(spot => hop.carry(spot))
}

// Where this deck's own flea stands when it may play `next`, and where it stands when it may not.
// Like a target's flea, it draws by `dust_seed`, so the right cards come near every traced spot.
fn rehearse(deck: Deck, next: Letter, size: Size) -> (Stencil, Stencil) {
  var open = List<Spot>(), barred = List<Spot>()
  if Run.of(deck, dust_seed) is some(start) {
    var run = start
    run.hop_until(warm_up_hops + size)
    for print in run.footprints[warm_up_hops..] {
      if run.cards[print.card].allows(next) {
        open.push(print.spot)
      } else {
        barred.push(print.spot)
      }
    }
  }

  (Stencil(open, 1), Stencil(barred, 1))
}

const middle = 500.0

// The target, pressed onto the upright line through the middle of the sheet.
fn pressed_flat(target: Target) -> Stencil {
  Stencil(target.spots.map(spot => Spot { x: middle, y: spot.y }), 1)
}

fn could_reach(cards: [Card], spot: Spot, target: Target, pressed: Stencil?) -> Bool {
  cards.any(card => {
    hop = card.hop()
    if hop.carry_back(spot) is some(from) { return target.covers(from) }

    // A flat card forgets how far across the flea stood. So it's enough that the spot is on the
    // card's line, and that some of the target is at the height that it came from.
    line = pressed else panic("the target is pressed whenever a card is flat")
    flattened = hop.swing_back(spot)
    line.covers(Spot { x: middle + flattened.x - hop.pin.x, y: flattened.y })
  })
}
