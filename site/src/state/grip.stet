// The pin that's being dragged.
import ../rules/deck { Letter }
import ../rules/pegs
import ../rules/spot { Spot }
import ./desk

// `offset` runs from the pointer to the pin's point, so that a pin doesn't jump when it's taken by
// its head.
data Grip { letter: Letter, pointer: Int, offset: Spot = Spot { x: 0.0, y: 0.0 } }

var held: Grip? = none

pub live held_letter = @held?.letter

// A second finger is ignored while the first holds a pin.
pub fn take_hold(letter: Letter, pointer: Int) {
  if @held is some(grip) and grip.pointer != pointer and desk.deck.card(grip.letter) is not none {
    return
  }

  @held = Grip { letter, pointer }
  desk.select(letter)
}

// The pin hears the press first, and then the sheet, which alone can tell where it was.
pub fn anchor(pointer: Int, at: Spot) {
  grip = held_by(pointer) else return
  pin = (desk.deck.card(grip.letter) else return).pin.spot()
  @held = Grip { ..grip, offset: Spot { x: pin.x - at.x, y: pin.y - at.y } }
}

pub fn move(pointer: Int, to: Spot) {
  grip = held_by(pointer) else return
  point = Spot { x: to.x + grip.offset.x, y: to.y + grip.offset.y }
  desk.move_pin(grip.letter, pegs.dropped(point, desk.peg_places))
}

pub fn let_go(pointer: Int) {
  if held_by(pointer) is none { return }
  @held = none
  desk.finish_adjusting()
}

fn held_by(pointer: Int) -> Grip? {
  grip = try @held
  if grip.pointer == pointer { grip } else { none }
}
