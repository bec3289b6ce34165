import ./spot { Pin }

test "the flea starts slowly and never slows down" {
  expect speed(0) < 1.5 and speed(20_000) > 10_000.0
  for hops in 0..40_000 { expect speed(hops) <= speed(hops + 1) }
}

test "a flight leaves from the flea and ends on its footprint" (card: Card, from: Pin) {
  expect in_flight(card, from.spot(), 0.0).distance(from.spot()) < 1e-6
  expect in_flight(card, from.spot(), 1.0).distance(card.hop().carry(from.spot())) < 1e-6
}
