import ./hop { Stride, Width }
import ./spot { Pin }

fn cards_with(strides: [Stride]) -> List<Card> {
  List.filled_by(strides.size, i => {
    Card { letter: Letter.all[i], pin: Pin { x: 0, y: 0 }, stride: strides[i] }
  })
}

fn times_drawn(cards: [Card], bans: [Letter], draws: Int) -> List<Int> {
  var rng = random.new(1), times = List.filled(cards.size, 0)
  for _ in 0..draws { times[choose(cards, bans, edit rng)] += 1 }
  times
}

test "a card's tickets are the thousandths of the picture in its copy, and never fewer than 30" {
  expect Stride.all.map(stride => weight(cards_with([stride])[0]))
    == [810, 694, 640, 563, 500, 444, 360, 333, 250, 160, 146, 111, 63, 40, 30]
}

test "a width multiplies a card's tickets down to the same floor, and a mirror changes none" {
  is_mirrored = each(false, true)
  for (stride, tickets) in [
    (Stride.tenth, [30, 203, 405, 608, 810]),
    (Stride.half, [30, 63, 125, 188, 250]),
    (Stride.two_thirds, [30, 30, 56, 83, 111]),
  ] {
    card = Card { ..cards_with([stride])[0], is_mirrored }
    expect Width.all.map(width => weight(Card { ..card, width })) == tickets
  }
}

test "the boldest card is drawn once in 28 beside the gentlest" {
  // That's 30 tickets of 840, so 1,000 are due. By its area alone it would get about 340.
  expect 880 < times_drawn(cards_with([:tenth, :nine_tenths]), [], 28_000)[1] < 1120
}

test "a banned card's share goes to the rest, in proportion" {
  // The others hold 250, 40 and 500 tickets.
  cards = cards_with([:half, :tenth, :four_fifths, :root_two])
  [a, b, c, d] = times_drawn(cards, [:b], 79_000) else panic("there are four cards")
  expect b == 0 and 24_500 < a < 25_500 and 3750 < c < 4250 and 49_500 < d < 50_500
}

test "the first and the last ticket can both be drawn" {
  // With 30 tickets each, one that's lost at either end would tip the odds by 1 in 59.
  times = times_drawn(cards_with([:nine_tenths, :nine_tenths]), [], 300_000)
  expect 149_000 < times[0] < 151_000
}
