test "a surprise has no dead end, suits the sliders, and fills the sheet without leaving it" {
  for seed in 0..200 {
    deck = surprise(seed)
    dust = dust_of(deck, 10_000) else panic("seed {seed} has a dead end")
    expect deck.cards.all(card => card.turn % 5 == 0)
    expect dust.all(spot => spot.is_on_sheet())

    (left, right) = extent(dust.map(spot => spot.x))
    (top, bottom) = extent(dust.map(spot => spot.y))
    expect max(right - left, bottom - top) > 500.0
  }
}

test "the first sketch is on the pegs and on the sheet" {
  expect first_sketch().cards.all(card => pegs().has(card.pin))
  expect (dust_of(first_sketch(), 10_000) else []).count(spot => spot.is_on_sheet()) == 9960
}

// The cards that can be played some time after this one.
fn leads_to(first: Card, deck: Deck) -> List<Card> {
  var reached = deck.cards.filter(next => first.allows(next.letter))
  for _ in deck.cards {
    reached = deck.cards.filter(next => reached.any(it => it == next or it.allows(next.letter)))
  }

  reached
}

test "every card of a surprise leads to all the others, so it draws just one picture" {
  set_time_limit(2m)
  for seed in 0..2000 {
    deck = surprise(seed)
    for card in deck.cards { expect leads_to(card, deck) == deck.cards }
  }
}
