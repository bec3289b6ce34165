// Ways to build the decks that the page itself deals, for the plates and the Sketchbook.
import ./deck { Card, Deck, Letter }
import ./hop { Stride, Turn }
import ./spot { Pin }

// This is for cards that the program wrote. Those from a link or a save go through `Deck.of`.
pub fn deck_of(take cards: List<Card>) -> Deck {
  Deck.of(cards) else panic("a deck has one to seven cards, in order")
}

// A card for each pin, lettered from A, all with the same hop.
pub fn alike(pins: [Pin], stride: Stride, turn: Turn = 0) -> List<Card> {
  List.filled_by(pins.size, i => Card { letter: Letter.all[i], pin: pins[i], stride, turn })
}

// Takes the cards as a ring, in which each bans those that are these numbers of steps further
// round.
pub fn with_ring_bans(take cards: List<Card>, steps: [Int]) -> List<Card> {
  for i in 0..cards.size {
    for step in steps {
      banned = cards[(i + step) % cards.size].letter
      cards[i].set_allowed(banned, false)
    }
  }

  cards
}
