test "a deck reads back as it was written" (drawn: List<Card>) {
  cards = Letter.all.filter_map(letter => drawn.first_where(card => card.letter == letter))
  tidy = cards.map(card => Card { ..card, bans: Letter.all.filter(it => card.bans.has(it)) })
  deck = Deck.of(tidy) else return
  expect parse(write(deck)) == some(deck)
}

test "a code that's out in the world keeps its meaning" {
  card = Card { letter: :b, pin: Pin { x: 1000, y: 258 }, stride: :half, turn: -45, bans: [:a, :c] }
  expect parse("01080503e801020087")?.cards == some([card])
}

test "a width and a mirror go above the stride" {
  card = Card { letter: :b, pin: Pin { x: 1000, y: 258 }, stride: :half, turn: -45, bans: [:a, :c] }
  expect parse("01180503e801020087")?.cards == some([Card { ..card, width: :three_quarters }])
  expect parse("01880503e801020087")?.cards == some([Card { ..card, is_mirrored: true }])
  expect parse("01c80503e801020087")?.cards
    == some([Card { ..card, width: :flat, is_mirrored: true }])
}

test "a damaged code isn't a deck" {
  for code in [
    "",
    "zz",
    "01080503e8010200",                      // It's cut short.
    "07080503e801020087",                    // There's no card H.
    "010f0503e801020087",                    // There's no such stride.
    "01580503e801020087",                    // There's no such width.
    "01080503e901020087",                    // The pin is off the sheet.
    "01080503e801020169",                    // It turns by 181 degrees.
    "01080503e80102008701080503e801020087",  // It has two cards B.
  ] {
    expect parse(code) is none
  }
}

test "a code with any one byte changed is refused, or else says just what it reads as" {
  for at in 0..card_bytes {
    for byte in 0..256 {
      var bytes = codec.from_hex("01080503e801020087") else panic("it's hex")
      bytes[at] = u8(byte)
      deck = parse(codec.hex(bytes)) else continue

      // The top bit of the bans stands for no card, and is dropped.
      bytes[2] &= 127
      expect write(deck) == codec.hex(bytes)
    }
  }
}
