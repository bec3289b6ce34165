// One card's copy of the target. A deck is right when its cards' copies make up the target again.
import ./deck { Card, Deck, Letter }
import ./hop { Hop }
import ./spot { Spot }
import ./stencil { Stencil }
import ./verdict { Target, reference_run, settled_footprints, warm_up_hops }

// Where `card` would carry the first `size` spots of the target. It leaves out those that the flea
// could only have reached by a card that bans this one.
pub fn copy_by(card: Card, deck: Deck, target: Target, size: Size) -> List<Spot> {
  hop = card.hop()
  spots = target.spots[..size]
  if deck.cards.all(other => other.allows(card.letter)) { return spots.map(it => hop.carry(it)) }

  ways = ways_back(deck, target)
  banning = ways.filter(way => not way.card.allows(card.letter))
  allowing = ways.filter(way => way.card.allows(card.letter))
  rehearsal = rehearse(deck, card.letter, size)
  kept = spots.filter(spot => match look_back(spot, banning, allowing, target) {
    :allowed => true
    :banned => false
    :either => not rehearsal.rules_out(spot)
  })

  kept.map(spot => hop.carry(spot))
}

// What one hop back says about playing a card from a spot. It's `either` where copies overlap, so
// that a banning card and an allowing one could both have left the flea there.
type Finding = allowed | banned | either

fn look_back(spot: Spot, banning: [WayBack], allowing: [WayBack], target: Target) -> Finding {
  if not banning.any(way => way.leads_to_target(spot, target)) { return :allowed }
  if allowing.any(way => way.leads_to_target(spot, target)) { :either } else { :banned }
}

// A card's hop, to be taken backward.
data WayBack { card: Card, hop: Hop, source: Source }

// What a hop back has to land on. A flat card forgets how far across the flea stood, so it can only
// be taken back to the target as it is when pressed onto an upright line.
type Source = whole_target | pressed_target(Frozen<Stencil>)

// How far across that line is. Anywhere well inside the sheet would do.
const pressed_x = 500.0

fn ways_back(deck: Deck, target: Target) -> List<WayBack> {
  wide = deck.cards.filter(card => card.width != :flat)
  flat = deck.cards.filter(card => card.width == :flat)
  ways = wide.map(card => WayBack { card, hop: card.hop(), source: :whole_target })
  if flat.is_empty() { return ways }

  pressed = Frozen.of(Stencil(target.spots.map(spot => Spot { x: pressed_x, y: spot.y }), 1))
  ways + flat.map(card => WayBack { card, hop: card.hop(), source: :pressed_target(pressed) })
}

// Whether this card could have carried the flea to `spot` from somewhere on the target.
fn WayBack.leads_to_target(self, spot: Spot, target: Target) -> Bool {
  match @source {
    :whole_target => @hop.carry_back(spot) is some(from) and target.covers(from)
    :pressed_target(line) => {
      from = @hop.swing_back(spot)
      line.value.covers(Spot { x: pressed_x + from.x - @hop.pin.x, y: from.y })
    }
  }
}

// Which card really comes to an overlap depends on the bans before it, so a short run of the
// player's own cards decides. This has where its flea stood when it could play the card in
// question, and where it stood when it couldn't.
data Rehearsal { open: Stencil, barred: Stencil }

// A deck with a dead end has no run, and so rules nothing out.
fn rehearse(deck: Deck, next: Letter, size: Size) -> Rehearsal {
  var open = List<Spot>(), barred = List<Spot>()
  if reference_run(deck, warm_up_hops + size) is some(run) {
    for print in settled_footprints(run) {
      if run.cards[print.card].allows(next) {
        open.push(print.spot)
      } else {
        barred.push(print.spot)
      }
    }
  }

  Rehearsal { open: Stencil(open, 1), barred: Stencil(barred, 1) }
}

fn Rehearsal.rules_out(self, spot: Spot) -> Bool { not @open.covers(spot) and @barred.covers(spot) }
