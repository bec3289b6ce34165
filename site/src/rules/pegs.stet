// Where pins go on the sheet.
import ./deck { Deck }
import ./spot { Pin }

// Where a new card's pin starts out. That's a peg if one is free, and never on another pin.
pub fn free_place(deck: Deck, pegs: [Pin]) -> Pin {
  spare = List.filled_by(8, i => Pin { x: 150 + 100 * i, y: 500 })
  (pegs + spare).first_where(place => deck.cards.all(card => card.pin != place))
    else panic("there are more spare places than cards")
}
