// Where pins go on the sheet.
import ./deck { Deck }
import ./spot { Pin, Spot, sheet_size }

// Where a new card's pin starts out. That's a peg if one is free, and never on another pin.
pub fn free_place(deck: Deck, pegs: [Pin]) -> Pin {
  spare = List.filled_by(8, i => Pin { x: 150 + 100 * i, y: 500 })
  (pegs + spare).first_where(place => deck.cards.all(card => card.pin != place))
    else panic("there are more spare places than cards")
}

// Where a pin lands if it's let go at `spot`: on a peg that's close by, and always on the sheet.
pub fn dropped(spot: Spot, pegs: [Pin]) -> Pin { peg_within(26.0, spot, pegs) else on_sheet(spot) }

// Where an arrow key moves a pin. Pegs pull less than one step, or a pin could never leave one.
pub fn nudged(pin: Pin, right: Int, down: Int, pegs: [Pin]) -> Pin {
  spot = Spot { x: F64(pin.x + 10 * right), y: F64(pin.y + 10 * down) }
  peg_within(9.0, spot, pegs) else on_sheet(spot)
}

fn peg_within(reach: F64, spot: Spot, pegs: [Pin]) -> Pin? {
  peg = try pegs.min_by(peg => peg.spot().distance(spot))
  if peg.spot().distance(spot) <= reach { peg } else { none }
}

// The nearest place where a pin can stand.
pub fn on_sheet(spot: Spot) -> Pin {
  Pin {
    x: spot.x.round().to_int_clamped(0, sheet_size),
    y: spot.y.round().to_int_clamped(0, sheet_size),
  }
}
