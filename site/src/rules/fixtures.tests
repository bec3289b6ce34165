// Decks, runs and targets for any test to use. The helpers that need a page are a folder up.
import ./building { deck_of }
import ./deck { Card, Deck, Letter }
import ./deck_code
import ./run { Run }
import ./spot { Pin }
import ./verdict { Target }

// The Triangle's answer, as links and saves have always had it.
pub const triangle_code = "0008000046037000b401080003a2037000b402080001f4008700b4"

// Six cards in a ring, each of which bans three. Their copies overlap.
pub const doily_code = "00082601f4005000b401080d035f012200b402081a035f02c600b4"
  + "03083401f4039800b4040829008902c600b40508130089012200b4"

pub fn decoded(code: Str) -> Deck { deck_code.parse(code) else panic("{code} isn't a deck") }

// A deck of cards A, B, C and so on, each with the given bans.
pub fn deck_with(bans: [List<Letter>]) -> Deck {
  var cards = List<Card>()
  for i, banned in bans {
    cards.push(Card {
      letter: Letter.all[i],
      pin: Pin { x: 100 * i, y: 900 - 20 * i * i },
      bans: banned,
    })
  }

  deck_of(cards)
}

// The same deck, with this card in place of the one that has its letter.
pub fn with_card(deck: Deck, card: Card) -> Deck {
  var changed = deck
  changed.put(card)
  changed
}

pub fn run_of(deck: Deck, hops: Size, seed: Int = 1) -> Run {
  var run = Run.of(deck, seed) else panic("the deck has a dead end")
  run.hop_until(hops)
  run
}

pub fn target_of(deck: Deck) -> Target { Target.of(deck) else panic("the deck has a dead end") }

// Sums that change if any spot of the deck's target moves, or any card is drawn out of turn.
pub fn fingerprint(deck: Deck) -> Text {
  var across = 0.0, down = 0.0
  for i, spot in target_of(deck).spots {
    across += F64(1 + i % 7) * spot.x
    down += F64(1 + i % 7) * spot.y
  }

  "{across.to_fixed(3)} {down.to_fixed(3)}"
}
