// Decks for the sketchbook, where no picture is asked for.
import math { tau }
import random { Rng }
import ./building { alike, deck_of, with_ring_bans }
import ./deck { Card, Deck, Letter }
import ./hop { Stride, Turn, Width, turn_step }
import ./pegs { on_sheet }
import ./spot { Pin, Spot, extent }
import ./verdict { dust_of }

const middle = Pin { x: 500, y: 500 }

// Twelve pegs in a ring make triangles, squares and hexagons easy.
pub fn pegs() -> List<Pin> { [middle] + ring(12) }

pub fn first_sketch() -> Deck {
  var cards = alike(ring(3), :three_quarters)
  cards.push(Card { letter: :d, pin: middle, stride: :fifth, turn: 20 })
  deck_of(cards)
}

// A deck that's likely to be pretty. Its cards all lead to one another, and its dust fits the
// sheet.
pub fn surprise(seed: Int) -> Deck {
  var rng = random.new(seed)
  loop {
    cards = match rng.below(3) {
      0 => whirl(edit rng)
      1 => doily(edit rng)
      else => if rng.below(3) == 0 { frond(edit rng) } else { stalked_fern(edit rng) }
    }

    if fitted(deck_of(cards)) is some(deck) { return deck }
  }
}

// A few buds, which a gentle card in the middle winds inward. They may be slim or mirrored.
fn whirl(edit rng: Rng) -> List<Card> {
  petals = rng.between(2, 5)
  var cards =
    alike(ring(petals), if petals < 4 { :three_quarters } else { :four_fifths }, any_turn(edit rng))
  width = pick([Width.full, :full, :three_quarters, :half], edit rng)
  is_mirrored = rng.below(3) == 0
  cards = cards.map(card => Card { ..card, width, is_mirrored })
  stride = pick([Stride.sixth, :fifth, :quarter], edit rng)
  cards.push(Card {
    letter: Letter.all[petals],
    pin: middle,
    stride,
    turn: turn_step * rng.between(3, 10),
  })

  cards
}

// A ring of cards, each of which bans the ones that are certain steps further round.
fn doily(edit rng: Rng) -> List<Card> {
  petals = rng.between(4, 7)
  banned_steps = steps_to_ban(petals, edit rng)
  cards = alike(ring(petals), :half, pick([0, 0, 180, any_turn(edit rng)], edit rng))
  with_ring_bans(cards, banned_steps)
}

// Any three steps lead all round a ring of up to seven, except for the even steps of a ring of six.
fn steps_to_ban(petals: Int, edit rng: Rng) -> List<Int> {
  loop {
    steps = rng.sample(List.filled_by(petals, step => step), petals - 3)
    if steps.sorted() != [1, 3, 5] { return steps }
  }
}

// A relative of the fern, which curls further.
fn frond(edit rng: Rng) -> List<Card> {
  curl = turn_step * rng.between(-4, 4)
  leaflet = pick([Stride.two_thirds, :golden], edit rng)
  [
    Card {
      letter: :a,
      pin: Pin { x: 500, y: 100 },
      stride: pick([Stride.sixth, :fifth], edit rng),
      turn: curl,
    },
    Card {
      letter: :b,
      pin: Pin { x: 500, y: 900 },
      stride: leaflet,
      turn: -turn_step * rng.between(8, 20),
    },
    Card {
      letter: :c,
      pin: Pin { x: 500, y: 820 },
      stride: leaflet,
      turn: turn_step * rng.between(8, 20),
    },
  ]
}

// A relative of the spleenwort. Card D draws the foot of the stalk, and each of the others makes a
// copy that stands on it.
fn stalked_fern(edit rng: Rng) -> List<Card> {
  foot = Pin { x: 500, y: 800 }
  stride = pick([Stride.sixth, :fifth], edit rng)
  crown = Card { letter: :a, pin: foot, stride, turn: turn_step * rng.between(-1, 1) }
  leaf = Card {
    letter: :b,
    pin: foot,
    stride: pick([Stride.two_thirds, :golden, :three_fifths], edit rng),
    width: pick([Width.half, :three_quarters], edit rng),
  }

  left = Card { ..leaf, turn: -turn_step * rng.between(8, 14), is_mirrored: rng.below(2) == 0 }
  right = Card {
    ..leaf,
    letter: :c,
    turn: turn_step * rng.between(8, 14),
    is_mirrored: not left.is_mirrored,
  }

  [
    raised(crown, 100.0),
    raised(left, 90.0),
    raised(right, F64(rng.between(45, 90))),
    Card { letter: :d, pin: foot, stride: :three_quarters, width: :flat },
  ]
}

// Moves a card's pin, so that its copy is the same but stands `height` further up the sheet.
fn raised(card: Card, height: F64) -> Card {
  // Moving the pin moves the copy by the same, less what the hop makes of that move. So this works
  // out what a step right and a step down each do to the copy, and solves for the mix.
  pin = card.pin.spot()
  right = card.hop().carry(Spot { x: pin.x + 1.0, y: pin.y })
  down = card.hop().carry(Spot { x: pin.x, y: pin.y + 1.0 })
  by_right = Spot { x: pin.x + 1.0 - right.x, y: pin.y - right.y }
  by_down = Spot { x: pin.x - down.x, y: pin.y + 1.0 - down.y }
  steps = height / (by_right.x * by_down.y - by_down.x * by_right.y)
  Card {
    ..card,
    pin: on_sheet(Spot { x: pin.x + steps * by_down.x, y: pin.y - steps * by_right.x }),
  }
}

// Moving and scaling the pins does the same to the dust. This does so until both fill the sheet.
// Returns none if the dust would still be small, huddled far inside its pins.
fn fitted(deck: Deck) -> Deck? {
  dust = try dust_of(deck, 5000)
  spots = dust + deck.cards.map(card => card.pin.spot())
  (left, right) = extent(spots.map(spot => spot.x))
  (top, bottom) = extent(spots.map(spot => spot.y))
  scale = 840.0 / span(spots)
  if scale * span(dust) < 600.0 { return none }

  deck_of(deck.cards.map(card => {
    x = 500.0 + scale * (F64(card.pin.x) - (left + right) / 2.0)
    y = 500.0 + scale * (F64(card.pin.y) - (top + bottom) / 2.0)
    Card { ..card, pin: on_sheet(Spot { x, y }) }
  }))
}

fn span(spots: [Spot]) -> F64 {
  (left, right) = extent(spots.map(spot => spot.x))
  (top, bottom) = extent(spots.map(spot => spot.y))
  max(right - left, bottom - top)
}

fn ring(count: Int) -> List<Pin> {
  radius = 400.0
  List.filled_by(count, i => {
    angle = tau * F64(i) / F64(count)
    on_sheet(Spot { x: 500.0 + radius * angle.sin(), y: 500.0 - radius * angle.cos() })
  })
}

fn any_turn(edit rng: Rng) -> Turn { 3 * turn_step * rng.between(-12, 12) }

fn pick<T: Copy>(choices: [T], edit rng: Rng) -> T { choices[rng.below(choices.size)] }
