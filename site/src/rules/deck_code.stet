// A deck as one word, to keep in storage or put in a link. It's in hex, so that a link doesn't give
// its puzzle away.
import codec
import ./deck { Card, Deck, Letter }
import ./hop { Stride, Turn }
import ./spot { Coordinate, Pin }

// A card is its letter, its stride, a bit for each ban, and then two bytes each for x, y and the
// turn. A stride goes by its place in the table, so reordering that would change old links.
const card_bytes = 9

pub fn write(deck: Deck) -> Text {
  var bytes = List<u8>()
  for card in deck.cards {
    bans = Letter.all.sum(letter => if card.allows(letter) { 0 } else { 1 << Int(letter) })
    bytes.extend([u8(Int(card.letter)), u8(Int(card.stride)), u8(bans)])
    for number in [Int(card.pin.x), card.pin.y, card.turn + 180] { bytes.put_be16(u16(number)) }
  }

  codec.hex(bytes)
}

// Returns none for anything that isn't a deck.
pub fn parse(code: Str) -> Deck? {
  bytes = try codec.from_hex(code)
  var cards = List<Card>()
  for chunk in bytes.chunks(card_bytes) { cards.push(try parse_card(chunk)) }
  Deck.of(cards)
}

fn parse_card(bytes: [u8]) -> Card? {
  if bytes.size != card_bytes { return none }
  Card {
    letter: try Letter.all.get(bytes[0]),
    stride: try Stride.all.get(bytes[1]),
    bans: Letter.all.filter(letter => (Int(bytes[2]) >> Int(letter)) & 1 == 1),
    pin: Pin { x: try Coordinate.of(try bytes.be16(3)), y: try Coordinate.of(try bytes.be16(5)) },
    turn: try Turn.of(Int(try bytes.be16(7)) - 180),
  }
}
