// The pin that's being tapped or dragged.
import ../rules/deck { Letter }
import ../rules/pegs
import ../rules/spot { Spot }
import ./desk

// A place in the window. A finger slips by the same few pixels however large the sheet is drawn.
pub data Pixel { x: F64, y: F64 }

// A press is a tap until the pointer has gone this many pixels from where it went down.
const drag_pixels = 5.0

// `offset` runs from the pointer to the pin's point, so that a pin doesn't jump when it's taken by
// its head.
data Grip {
  letter: Letter,
  pointer: Int,
  went_down: Pixel,
  is_drag: Bool = false,
  offset: Spot = Spot { x: 0.0, y: 0.0 },
}

var held: Grip? = none

pub live held_letter = @held?.letter

// A second finger is ignored while the first holds a pin.
pub fn take_hold(letter: Letter, pointer: Int, went_down: Pixel) {
  if @held is some(grip) and grip.pointer != pointer and desk.deck.card(grip.letter) is not none {
    return
  }

  @held = Grip { letter, pointer, went_down }
  desk.select(letter)
}

// The pin hears the press first, and then the sheet, which alone can tell where it was.
pub fn anchor(pointer: Int, at: Spot) {
  grip = held_by(pointer) else return
  pin = (desk.deck.card(grip.letter) else return).pin.spot()
  @held = Grip { ..grip, offset: Spot { x: pin.x - at.x, y: pin.y - at.y } }
}

pub fn move(pointer: Int, to: Spot, pixel: Pixel) {
  grip = held_by(pointer) else return
  gone = (pixel.x - grip.went_down.x).hypot(pixel.y - grip.went_down.y)
  if not grip.is_drag and gone < drag_pixels { return }
  @held = Grip { ..grip, is_drag: true }
  point = Spot { x: to.x + grip.offset.x, y: to.y + grip.offset.y }
  desk.move_pin(grip.letter, pegs.dropped(point, desk.peg_places))
}

pub fn let_go(pointer: Int) {
  if held_by(pointer) is none { return }
  @held = none
  desk.finish_adjusting()
}

fn held_by(pointer: Int) -> Grip? {
  grip = try @held
  if grip.pointer == pointer { grip } else { none }
}
