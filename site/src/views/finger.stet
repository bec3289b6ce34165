// What a finger means to do isn't known as it lands, since it may be about to scroll the page. If
// it does, the browser cancels its pointer, which then never lifts.

// A pen on a touch screen scrolls as a finger does.
pub fn may_scroll(down: PointerEvent) -> Bool { down.touch or down.pen }

// A finger that stops a gliding page isn't canceled, but the page slides a little way under it.
pub fn is_tap(down: PointerEvent, up: PointerEvent) -> Bool {
  up.id == down.id and (top_of_element(up) - top_of_element(down)).abs() < 0.1
}

fn top_of_element(event: PointerEvent) -> F64 { event.client_y - event.y }

// Chromium decides whether to scroll by the way that a finger goes in its first 15 pixels, or
// fewer.
const deciding_pixels = 16.0

// Whether a finger has gone so far sideways that it can't be scrolling up or down.
pub fn is_sideways(down: PointerEvent, moved: PointerEvent) -> Bool {
  (across, along) = (moved.client_x - down.client_x, moved.client_y - down.client_y)
  moved.id == down.id and across.abs() - along.abs() >= deciding_pixels
}
