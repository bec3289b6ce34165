// A pointer that's down. What it means to do isn't known as it lands: it may go on to drag, or to
// scroll the page. If it lifts having done neither, it's a tap.

// What the pointer landed on, which decides how far it has to go to drag.
pub type Surface = pin | slider | sheet

// Once a press is a drag or a scroll, it stays one.
pub type Intent = undecided | drag | scroll

pub type Press { surface: Surface, pub readonly start: PointerEvent, pub readonly intent: Intent }

pub fn Press.new(surface: Surface, start: PointerEvent) -> Press {
  Press { surface, start, intent: :undecided }
}

// A pen on a touch screen scrolls as a finger does.
pub fn may_scroll(event: PointerEvent) -> Bool { event.touch or event.pen }

// Whether an event comes from this press's pointer, and not from another finger.
pub fn Press.owns(self, event: PointerEvent) -> Bool { event.id == @start.id }

pub fn Press.after_move(self, event: PointerEvent) -> Press {
  (across, down) = (event.client_x - @start.client_x, event.client_y - @start.client_y)
  if @awaits(event) and is_drag(@surface, across, down) {
    Press { ..self, intent: :drag }
  } else {
    self
  }
}

// When the browser takes a finger to scroll with, it cancels the pointer, which then never lifts.
pub fn Press.after_cancel(self, event: PointerEvent) -> Press {
  if @awaits(event) { Press { ..self, intent: :scroll } } else { self }
}

// Whether this lift ends the press as a tap. A finger that stops a gliding page is scrolling too.
// It isn't canceled, but the page slides a little way under it.
pub fn Press.is_tap(self, lift: PointerEvent) -> Bool {
  has_page_slid = (top_of_element(lift) - top_of_element(@start)).abs() >= 0.1
  @awaits(lift) and not has_page_slid
}

// Whether this event can still decide what the press is.
fn Press.awaits(self, event: PointerEvent) -> Bool { @intent == :undecided and @owns(event) }

fn top_of_element(event: PointerEvent) -> F64 { event.client_y - event.y }

// A finger slips by the same few pixels however large the sheet is drawn.
const slip_pixels = 5.0

// Chromium decides whether to scroll by the way that a finger goes in its first 15 pixels, or
// fewer. So one that has gone this much further sideways than up or down isn't scrolling.
const sideways_pixels = 16.0

fn is_drag(surface: Surface, across: F64, down: F64) -> Bool {
  match surface {
    :pin => across.hypot(down) >= slip_pixels
    :slider => across.abs() - down.abs() >= sideways_pixels
    :sheet => false
  }
}
