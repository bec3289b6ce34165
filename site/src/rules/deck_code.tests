test "a deck reads back as it was written" (drawn: List<Card>) {
  cards = Letter.all.filter_map(letter => drawn.first_where(card => card.letter == letter))
  tidy = cards.map(card => Card { ..card, bans: Letter.all.filter(it => card.bans.has(it)) })
  deck = Deck.of(tidy) else return
  expect parse(write(deck)) == some(deck)
}

test "a code that's out in the world keeps its meaning" {
  card = Card { letter: :b, pin: Pin { x: 1000, y: 258 }, stride: :half, turn: -45, bans: [:a, :c] }
  expect parse("01080503e801020087")?.cards == some([card])
}

test "a damaged code isn't a deck" {
  for code in [
    "",
    "zz",
    "01080503e8010200",                      // It's cut short.
    "07080503e801020087",                    // There's no card H.
    "010f0503e801020087",                    // There's no such stride.
    "01080503e901020087",                    // The pin is off the sheet.
    "01080503e801020169",                    // It turns by 181 degrees.
    "01080503e80102008701080503e801020087",  // It has two cards B.
  ] {
    expect parse(code) is none
  }
}

test "no bytes make the parser panic" (bytes: List<u8>) {
  if parse(codec.hex(bytes)) is some(deck) { expect deck.cards.size * card_bytes == bytes.size }
}
