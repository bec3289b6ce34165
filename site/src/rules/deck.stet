// The hop cards, and which of them may follow which.
import ./hop { Hop, Stride, Turn, Width }
import ./spot { Pin, Spot }

// A card keeps its letter and its ink when others come and go. Red is left for stray footprints.
pub table Letter | label: Str | ink: Literal {
  a              | "A"        | "#24499b"
  b              | "B"        | "#1d7a4d"
  c              | "C"        | "#a86400"
  d              | "D"        | "#7a3d9c"
  e              | "E"        | "#0b7d91"
  f              | "F"        | "#66701a"
  g              | "G"        | "#4a4038"
}

pub const most_cards = 7

// `bans` has the cards that may not come straight after this one.
pub data Card {
  key letter: Letter,
  pin: Pin,
  stride: Stride = :half,
  turn: Turn = 0,
  width: Width = :full,
  is_mirrored: Bool = false,
  bans: List<Letter> = [],
}

pub fn Card.hop(self) -> Hop {
  Hop(@pin, @stride, @turn, width: @width, is_mirrored: @is_mirrored)
}

// A card leaves the flea just as far from its pin as its width and its stride say, whatever its
// turn and its mirror. These distances are squared, and the slack is for rounding.
pub proof fn goes_its_stride(card: Card, from: Spot) {
  require hop.is_in_range(from)

  spec pin = card.hop().pin
  spec before = hop.narrowed_square(card.width.share, from.x - pin.x, from.y - pin.y)
  spec after = card.hop().carry(from).squared_distance(card.hop().pin)
  spec left = 1.0 - card.stride.way
  claim card.hop().pin == card.pin.spot()
  claim (after - left * left * before).abs() <= 3e-6 * before + 0.01

  // The hop multiplies a squared distance by its own factor, which is all but the stride's.
  leap = card.hop()
  factor = leap.real * leap.real + leap.imaginary * leap.imaginary
  prove 0.0 <= before <= 1e10 and 0.0 <= after <= 1e11
  prove (after - factor * before).abs() <= 1e-3
  swap_factor(before, after, factor, left * left)
}

proof fn swap_factor(before: F64, after: F64, factor: F64, other: F64) {
  require 0.0 <= before <= 1e10, 0.0 <= after <= 1e11, 0.0 <= factor <= 1.0, 0.0 <= other <= 1.0
  require (after - factor * before).abs() <= 1e-3, (factor - other).abs() <= 2e-6
  claim (after - other * before).abs() <= 3e-6 * before + 0.01
}

// A card lands the flea where the same card at full width and unmirrored would, had the flea first
// been moved straight across, by the width and then by the mirror.
pub proof fn narrows_and_mirrors_first(card: Card, from: Spot) {
  require hop.is_in_range(from)

  spec pin = card.pin.spot()
  spec right = card.width.share * (from.x - pin.x)
  spec moved = Spot { x: if card.is_mirrored { pin.x - right } else { pin.x + right }, y: from.y }
  spec plain = Hop(card.pin, card.stride, card.turn).carry(moved)
  claim (card.hop().carry(from).x - plain.x).abs() <= 1e-6
  claim (card.hop().carry(from).y - plain.y).abs() <= 1e-6
}

// At full width and unmirrored, a card only scales and turns, with no extra rounding. A target is
// worked out afresh from its cards, so that's what keeps the pictures in old links.
pub proof fn plain_card_only_scales_and_turns(card: Card, from: Spot) {
  require hop.is_in_range(from), card.width == :full, not card.is_mirrored

  spec leap = card.hop()
  spec dx = from.x - leap.pin.x
  spec dy = from.y - leap.pin.y
  claim leap.carry(from).x == leap.pin.x + (leap.real * dx - leap.imaginary * dy)
  claim leap.carry(from).y == leap.pin.y + (leap.imaginary * dx + leap.real * dy)

  // Multiplying by one rounds nothing.
  prove identical(leap.across, 1.0)
  prove dx.abs() <= 1e5
  prove identical(1.0 * dx, dx)
  prove identical(leap.across * dx, dx)
}

pub fn Card.allows(self, next: Letter) -> Bool { not @bans.has(next) }

pub fn Card.set_allowed(edit self, next: Letter, is_allowed: Bool) {
  claim @bans.has(next) == not is_allowed
  claim every other: Letter { other == next or @bans.has(other) == (old @bans).has(other) }
  claim identical(self, Card { ..old self, bans: @bans })

  @bans =
    Letter.all.filter(letter => if letter == next { not is_allowed } else { @bans.has(letter) })
}

// The cards are in alphabetical order, so no two share a letter.
pub type Deck { pub readonly cards: List<Card> }
  claim 1 <= @cards.size <= most_cards
  claim is_alphabetical(@cards)

pub fn is_alphabetical(cards: [Card]) -> Bool {
  claim result == (every later in 0..cards.size {
    every earlier in 0..later { Int(cards[earlier].letter) < Int(cards[later].letter) }
  })

  for later in 1..cards.size {
    for earlier in 0..later {
      if Int(cards[earlier].letter) >= Int(cards[later].letter) { return false }
    }
  }

  true
}

// Returns none if there are no cards, or their letters are repeated or out of order.
pub fn Deck.of(take cards: List<Card>) -> Deck? {
  claim (result is not none) == (1 <= (old cards).size <= 7 and is_alphabetical(old cards))
  claim if result is some(deck) { identical(deck.cards, old cards) }

  if not (1 <= cards.size <= most_cards and is_alphabetical(cards)) { return none }
  Deck { cards }
}

pub fn Deck.card(self, letter: Letter) -> Card? {
  claim every card in @cards {
    if card.letter == letter { identical(result, some(card)) }
  }

  claim (result is none) == (every card in @cards { card.letter != letter })

  @cards.first_where(card => card.letter == letter)
}

pub fn Deck.letters(self) -> List<Letter> { @cards.map(card => card.letter) }

// The cards after which the flea would have nothing to choose.
pub fn Deck.dead_ends(self) -> List<Card> {
  claim every card in @cards {
    result.has(card) == (every next in @cards { card.bans.has(next.letter) })
  }

  claim every card in result { @cards.has(card) }

  @cards.filter(card => not @cards.any(next => card.allows(next.letter)))
}

// The letters to flag.
pub fn Deck.dead_end_letters(self) -> List<Letter> {
  claim every card in @cards {
    result.has(card.letter) == (every next in @cards { card.bans.has(next.letter) })
  }

  claim every letter in result {
    any card in @cards { card.letter == letter }
  }

  @dead_ends().map(card => card.letter)
}

// Replaces the card that has the same letter, if there is one.
pub fn Deck.put(edit self, take card: Card) {
  claim @cards.size == old @cards.size
  claim every at, before in old @cards {
    identical(@cards[at], if before.letter == (old card).letter { old card } else { before })
  }

  at = @cards.find_where(other => other.letter == card.letter) else return
  @cards[at] = card
}

// Gives every card the stride, the turn, the width and the mirror of `model`.
pub fn Deck.copy_hop(edit self, model: Card) {
  claim @cards.size == old @cards.size
  claim every at, before in old @cards {
    identical(@cards[at], Card {
      ..model,
      letter: before.letter,
      pin: before.pin,
      bans: before.bans,
    })
  }

  @cards = @cards.map(card => Card { ..model, letter: card.letter, pin: card.pin, bans: card.bans })
}

// Adds a card that hops like `model` toward another pin. Returns its letter, or none if the deck is
// full.
pub fn Deck.add(edit self, model: Card, pin: Pin) -> Letter? {
  claim (result is none) == (old @cards.size == 7)
  claim if result is none { identical(self, old self) }
  claim every card in old @cards { @cards.has(card) }
  claim if result is some(added) {
    @cards.size == old @cards.size + 1
      and @cards.has(Card { ..model, letter: added, pin, bans: [] })
  }

  letter = try Letter.all.first_where(letter => @card(letter) is none)
  var cards = @cards + [Card { ..model, letter, pin, bans: [] }]
  cards.sort_by(card => Int(card.letter))
  self = try Deck.of(cards)
  letter
}

// Removes a card unless it's the only one. Bans on it go too, so that a later card with the same
// letter starts out allowed.
pub fn Deck.remove(edit self, letter: Letter) {
  spec is_only_card = old @cards.size == 1 and old @cards[0].letter == letter
  claim if is_only_card {
    identical(self, old self)
  } else {
    every card in @cards { card.letter != letter and not card.bans.has(letter) }
  }

  claim is_only_card or @cards.size == old @cards.count(card => card.letter != letter)
  claim every before in old @cards {
    before.letter == letter or (any card in @cards { is_same_but_for_ban(card, before, letter) })
  }

  var cards = @cards.filter(card => card.letter != letter)
  for edit card in cards { card.set_allowed(letter, true) }
  self = Deck.of(cards) else return
}

spec fn is_same_but_for_ban(card: Card, before: Card, banned: Letter) -> Bool {
  identical(card, Card { ..before, bans: card.bans })
    and (every other: Letter {
      other == banned or card.bans.has(other) == before.bans.has(other)
    })
}
