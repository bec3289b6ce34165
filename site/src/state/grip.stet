// The pin that's being tapped or dragged.
import ../rules/deck { Letter }
import ../rules/pegs
import ../rules/press { Press }
import ../rules/spot { Spot }
import ./desk

// `offset` runs from the pointer to the pin's point, so that a pin doesn't jump when it's taken by
// its head.
data Grip { letter: Letter, press: Press, offset: Spot = Spot { x: 0.0, y: 0.0 } }

var held: Grip? = none

pub live held_letter = @held?.letter

// A second finger is ignored while the first holds a pin.
pub fn take_hold(letter: Letter, event: PointerEvent) {
  if @held is some(grip)
      and not grip.press.owns(event)
      and desk.deck.card(grip.letter) is not none {
    return
  }

  @held = Grip { letter, press: Press(:pin, event) }
  desk.select(letter)
}

// The pin hears the press first, and then the sheet, which alone can tell where it was.
pub fn anchor(event: PointerEvent, at: Spot) {
  grip = held_by(event) else return
  pin = (desk.deck.card(grip.letter) else return).pin.spot()
  @held = Grip { ..grip, offset: Spot { x: pin.x - at.x, y: pin.y - at.y } }
}

pub fn move(event: PointerEvent, to: Spot) {
  grip = held_by(event) else return
  moved = grip.press.after_move(event)
  if moved.intent != :drag { return }
  @held = Grip { ..grip, press: moved }
  point = Spot { x: to.x + grip.offset.x, y: to.y + grip.offset.y }
  desk.move_pin(grip.letter, pegs.dropped(point, desk.peg_places))
}

pub fn let_go(event: PointerEvent) {
  if held_by(event) is none { return }
  @held = none
  desk.finish_adjusting()
}

fn held_by(event: PointerEvent) -> Grip? {
  grip = try @held
  if grip.press.owns(event) { grip } else { none }
}
