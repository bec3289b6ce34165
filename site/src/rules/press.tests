// The first finger, at this place on an element that's at the window's corner.
fn finger_at(x: F64, y: F64) -> PointerEvent {
  PointerEvent { id: 1, touch: true, x, y, client_x: x, client_y: y }
}

fn intent_after(surface: Surface, across: F64, down: F64) -> Intent {
  Press(surface, finger_at(50.0, 70.0)).after_move(finger_at(50.0 + across, 70.0 + down)).intent
}

test intent_after {
  :pin, 0.0, 4.9       => :undecided
  :pin, -3.0, 4.0      => :drag
  :slider, 15.9, 0.0   => :undecided
  :slider, -16.0, 0.0  => :drag
  :slider, 45.0, -30.0 => :undecided
  :slider, 46.0, -30.0 => :drag
  :sheet, 100.0, 0.0   => :undecided
}

test "a press is a tap unless it has dragged or scrolled, even if it lifts where it began" {
  start = finger_at(50.0, 70.0)
  press = Press(:slider, start)
  far = finger_at(90.0, 70.0)
  dragged = press.after_move(far).after_move(start)
  scrolled = press.after_cancel(start)
  expect press.is_tap(start) and not dragged.is_tap(start) and not scrolled.is_tap(start)
  expect dragged.after_cancel(start).intent == :drag and scrolled.after_move(far).intent == :scroll

  // The page has glided up by a pixel under the finger.
  expect not press.is_tap(PointerEvent { ..start, y: 71.0 })
}

test "another finger decides nothing about a press" {
  press = Press(:pin, finger_at(50.0, 70.0))
  other = PointerEvent { ..finger_at(90.0, 70.0), id: 2 }
  expect press.after_move(other).intent == :undecided
  expect press.after_cancel(other).intent == :undecided and not press.is_tap(other)
}
