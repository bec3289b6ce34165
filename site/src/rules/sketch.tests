test "a surprise has no dead end, suits the sliders, and fills the sheet without leaving it" {
  for seed in 0..200 {
    deck = surprise(seed)
    dust = dust_of(deck, 10_000) else panic("seed {seed} has a dead end")
    expect deck.cards.all(card => card.turn % 5 == 0)
    expect dust.all(spot => spot.is_on_sheet())

    (left, right) = extent(dust.map(spot => spot.x))
    (top, bottom) = extent(dust.map(spot => spot.y))
    expect max(right - left, bottom - top) > 500.0
  }
}

test "the first sketch is on the pegs and on the sheet" {
  expect first_sketch().cards.all(card => pegs().has(card.pin))
  expect (dust_of(first_sketch(), 10_000) else []).count(spot => spot.is_on_sheet()) == 9960
}

// The cards that can be played some time after this one.
fn leads_to(first: Card, deck: Deck) -> List<Card> {
  var reached = deck.cards.filter(next => first.allows(next.letter))
  for _ in deck.cards {
    reached = deck.cards.filter(next => reached.any(it => it == next or it.allows(next.letter)))
  }

  reached
}

test "every card of a surprise leads to all the others, so it draws just one picture" {
  set_time_limit(2m)
  for seed in 0..2000 {
    deck = surprise(seed)
    for card in deck.cards { expect leads_to(card, deck) == deck.cards }
  }
}

fn is_stalked(deck: Deck) -> Bool { deck.cards.any(card => card.width == :flat) }

test "well over one surprise in five has a narrowed or mirrored card, and many have stalks" {
  set_time_limit(2m)
  first = each(0, 100, 999_999_900)
  decks = List.filled_by(100, i => surprise(first + i))
  shaped = decks.count(deck => deck.cards.any(card => card.width != :full or card.is_mirrored))
  expect 30 <= shaped <= 70 and 10 <= decks.count(is_stalked) < shaped
}

test "a surprise's stalk is upright, and its crown and both its leaves grow from it" {
  set_time_limit(2m)
  ferns = List.filled_by(200, seed => surprise(seed)).filter(is_stalked)
  expect ferns.size >= 20
  for fern in ferns {
    stalk = fern.cards[3]
    foot = stalk.pin.spot()
    dust = dust_of(fern, 10_000) else panic("the deck has a dead end")
    (top, _) = extent(dust.map(spot => stalk.hop().carry(spot).y))
    expect stalk.width == :flat and stalk.turn == 0 and foot.y - top > 100.0
    for card in fern.cards[..3] {
      joint = card.hop().carry(foot)
      expect (joint.x - foot.x).abs() < 3.0 and top <= joint.y < foot.y - 50.0
    }
  }
}
