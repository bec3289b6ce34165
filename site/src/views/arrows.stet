// The arrow keys, which move things about the sheet.

// How many steps right and down a key goes. An arrow that's used here doesn't scroll the page.
pub fn steps_of(event: KeyEvent) -> (Int, Int)? {
  // With Alt, Control or Meta, an arrow is the browser's.
  claim if event.alt or event.ctrl or event.meta { result is none }

  if event.alt or event.ctrl or event.meta { return none }
  steps = if event.shift { 5 } else { 1 }
  way = match event.key {
    "ArrowLeft" => (-steps, 0)
    "ArrowRight" => (steps, 0)
    "ArrowUp" => (0, -steps)
    "ArrowDown" => (0, steps)
    else => return none
  }

  event.prevent_default()
  way
}
