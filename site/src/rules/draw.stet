// How the flea draws its next card. It's a raffle, in which each allowed card holds some tickets.
import random { Rng }
import ./deck { Card, Letter, most_cards }

pub spec fn has_choice(cards: [Card], bans: [Letter]) -> Bool {
  any card in cards { not bans.has(card.letter) }
}

// A gentle hop makes a large copy of the picture, and needs more footprints to fill it. So a card
// is drawn in proportion to its copy's area, or a fern would never grow its tip. The floor keeps
// the boldest cards and the flat ones from being forgotten: a copy counts as at least 3% of the
// picture.
pub fn weight(card: Card) -> Int {
  spec area = 1000.0 * (1.0 - card.stride.way) * (1.0 - card.stride.way) * card.width.share
  claim 30 <= result <= 810
  claim if area < 30.0 { result == 30 } else { (F64(result) - area).abs() <= 0.501 }

  scale = card.stride.scale()
  (1000.0 * scale * scale * card.width.share).round().to_int_clamped(30, 1000)
}

fn tickets_of(cards: [Card], bans: [Letter]) -> List<Int> {
  claim result.size == cards.size
  claim every at, card in cards {
    result[at] == if bans.has(card.letter) { 0 } else { weight(card) }
  }

  cards.map(card => if bans.has(card.letter) { 0 } else { weight(card) })
}

// However bold an allowed card is, and however gentle its rivals, it holds one ticket in 163.
pub proof fn no_card_is_forgotten(cards: [Card], bans: [Letter], at: Size) {
  require at < cards.size <= most_cards, not bans.has(cards[at].letter)
  claim 163 * tickets_of(cards, bans)[at] >= tickets_of(cards, bans).sum()
}

// The tickets are numbered from 0, through each card's in turn.
fn holder(tickets: [Int], ticket: Int) -> Size {
  proved require (every held in tickets { held >= 0 }) and 0 <= ticket < tickets.sum()
  claim result < tickets.size
  claim tickets[..result].sum() <= ticket < tickets[..result].sum() + tickets[result]

  var rest = ticket
  for at, held in tickets {
    if rest < held { return at }
    rest -= held
  }

  panic("every ticket belongs to a card")
}

// Draws one of the cards that aren't banned, and returns its position.
pub fn choose(cards: [Card], bans: [Letter], edit rng: Rng) -> Size {
  proved require cards.size <= most_cards and has_choice(cards, bans)
  claim result < cards.size and not bans.has(cards[result].letter)
  claim never panics

  tickets = tickets_of(cards, bans)
  holder(tickets, rng.below(tickets.sum()))
}
