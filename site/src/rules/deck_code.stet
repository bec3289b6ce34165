// A deck as one word, to keep in storage or put in a link. It's in hex, so that a link doesn't give
// its puzzle away.
import codec
import ./deck { Card, Deck, Letter }
import ./hop { Stride, Turn, Width }
import ./spot { Coordinate, Pin }

// A card is its letter, its shape, a bit for each ban, and then two bytes each for x, y and the
// turn.
const card_bytes = 9

// From the top, a shape has a bit for the mirror, three for the notches below full width, and four
// for the stride. So a plain card has the code that it had before there were widths, which matters
// since saved steps and dares are compared by their codes. Strides and widths go by their places in
// their tables, so reordering those would change old links.
fn shape_of(card: Card) -> u8 {
  mirror = if card.is_mirrored { 1 } else { 0 }
  narrowing = Int(Width.full) - Int(card.width)
  u8((mirror << 7) | (narrowing << 4) | Int(card.stride))
}

pub fn write(deck: Deck) -> Text {
  var bytes = List<u8>()
  for card in deck.cards {
    bans = Letter.all.sum(letter => if card.allows(letter) { 0 } else { 1 << Int(letter) })
    bytes.extend([u8(Int(card.letter)), shape_of(card), u8(bans)])
    for number in [Int(card.pin.x), card.pin.y, card.turn + 180] { bytes.put_be16(u16(number)) }
  }

  codec.hex(bytes)
}

// Returns none for anything that isn't a deck.
pub fn parse(code: Str) -> Deck? {
  bytes = try codec.from_hex(code)
  var cards = List<Card>()
  for chunk in bytes.chunks(card_bytes) { cards.push(try parse_card(chunk)) }
  Deck.of(cards)
}

fn parse_card(bytes: [u8]) -> Card? {
  if bytes.size != card_bytes { return none }
  shape = Int(bytes[1])
  Card {
    letter: try Letter.all.get(bytes[0]),
    stride: try Stride.all.get(shape & 15),
    width: try Width.all.get(Int(Width.full) - ((shape >> 4) & 7)),
    is_mirrored: shape >> 7 == 1,
    bans: Letter.all.filter(letter => (Int(bytes[2]) >> Int(letter)) & 1 == 1),
    pin: Pin { x: try Coordinate.of(try bytes.be16(3)), y: try Coordinate.of(try bytes.be16(5)) },
    turn: try Turn.of(Int(try bytes.be16(7)) - 180),
  }
}
