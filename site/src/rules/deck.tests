import ./fixtures { deck_with }

const middle = Pin { x: 500, y: 500 }

test "a card is a dead end only if it bans every card, itself included" {
  expect deck_with([[:a, :b], [:a]]).dead_end_letters() == [:a]
  expect deck_with([[:b], [:a]]).dead_end_letters() == []
  expect deck_with([[:a]]).dead_end_letters() == [:a]
  expect deck_with([[:a, :b, :c], [:b], [:a, :b, :c]]).dead_end_letters() == [:a, :c]
}

test "removing a card's only successor makes it a dead end" {
  var deck = deck_with([[:a, :b], [], []])
  expect deck.dead_end_letters() == []
  deck.remove(:c)
  expect deck.dead_end_letters() == [:a]
}

test "a new card takes the first free letter, and no bans are left on it" {
  var deck = deck_with([[:b, :c], [:a], []])
  deck.remove(:b)
  expect deck.letters() == [:a, :c]

  model = Card { letter: :a, pin: Pin { x: 0, y: 0 }, stride: :third, turn: 45, bans: [:c] }
  expect deck.add(model, middle) == some(:b)
  expect deck.cards.map(card => card.bans) == [[:c], [], []]
  expect deck.cards[1] == Card { letter: :b, pin: middle, stride: :third, turn: 45 }
}

test "a deck keeps from one to seven cards" {
  var deck = deck_with([[]])
  deck.remove(:a)
  expect deck.letters() == [:a]

  model = copy deck.cards[0]
  for _ in 0..6 { expect deck.add(model, middle) is not none }
  expect deck.add(model, middle) is none
  expect deck.letters() == Letter.all
}

test "cards with a repeated letter aren't a deck" {
  card = Card { letter: :a, pin: middle }
  expect Deck.of([card, card]) is none
  expect Deck.of([]) is none
}

test "copying a hop leaves the pins and the bans alone" {
  var deck = deck_with([[:b], []])
  deck.copy_hop(Card { letter: :b, pin: middle, stride: :golden, turn: -90, bans: [:a] })
  expect deck.cards == [
    Card { letter: :a, pin: Pin { x: 0, y: 900 }, stride: :golden, turn: -90, bans: [:b] },
    Card { letter: :b, pin: Pin { x: 100, y: 880 }, stride: :golden, turn: -90 },
  ]
}

test "a ban changes only the card that it names" (before: Card, next: Letter, is_allowed: Bool) {
  var card = copy before
  card.set_allowed(next, is_allowed)
  for letter in Letter.all {
    expect card.allows(letter) == (if letter == next { is_allowed } else { before.allows(letter) })
  }
}

test "a copied hop and an added card both take the model's width and mirror" {
  model = Card { letter: :a, pin: middle, width: :quarter, is_mirrored: true }
  var deck = deck_with([[], []])
  deck.copy_hop(model)
  expect deck.add(model, middle) == some(:c)
  expect deck.cards.all(card => card.width == :quarter and card.is_mirrored)
}
