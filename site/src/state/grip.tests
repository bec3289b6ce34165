import test_tabs { BrowserTab, css, open_tab }
import ../helpers { hops_shown, laid_out, open_card, open_phone, pin_place }

with test_tabs

type Handle = pin | stride | turn | width

// Drags one of card A's handles by way of these pixels to the right of where it is, and lets go.
fn drag(tab: BrowserTab, handle: Handle, path: [F64]) {
  target = match handle {
    :pin => css(".sheet")
    :stride => "Part of the way"
    :turn => "Turn"
    :width => "Width"
  }

  box = tab.bounding_box(target)

  // Width starts at its right end, so it's dragged to the left.
  (x, y) = match handle {
    :pin => (0.07 * box.width, 0.84 * box.height)
    :stride => (8.0 / 14.0 * box.width, box.height / 2.0)
    :turn => (box.width / 2.0, box.height / 2.0)
    :width => (box.width - 8.0, box.height / 2.0)
  }

  before = laid_out(tab)
  tab.point_at(target, x, y)
  tab.pointer_down()
  for right in path {
    tab.point_at(target, if handle == :width { x - right } else { x + right }, y)
    expect (laid_out(tab) == before) == (right == 0.0)

    // A key that's let go in mid-drag doesn't end the drag.
    tab.key_down("shift")
    tab.key_up("shift")
  }

  tab.pointer_up()
}

// The cards after each press of a button, until it's disabled.
fn walk(tab: BrowserTab, button: Str) -> List<List<Text>> {
  var seen = List<List<Text>>()
  while tab.is_enabled(button) {
    tab.click(button)
    seen.push(laid_out(tab))
  }

  seen
}

test "whatever is dragged, it's one step if the cards end up changed, and otherwise none" {
  set_time_limit(2m)
  (handle, last) = (each(Handle.all), each(0.0, 60.0))
  tab = open_tab("/")
  var versions: List<List<Text>> = [laid_out(tab)]
  for ban in ["B may follow A", "C may follow A"] {
    tab.click(ban)
    versions.push(laid_out(tab))
  }

  tab.click("Undo")
  drag(tab, handle, [90.0, 0.0, 40.0, last])
  if last != 0.0 { versions[2] = laid_out(tab) }
  expect walk(tab, "Redo") == if last == 0.0 { versions[2..] } else { [] }
  expect walk(tab, "Undo") == versions[..2].reversed()
  expect walk(tab, "Redo") == versions[1..]
}

type Pointer = mouse | finger

// Presses on the head of pin A, at (70, 860), goes by way of these offsets in pixels, and lets go.
fn press_pin(tab: BrowserTab, pointer: Pointer, path: [(F64, F64)]) {
  paper = css(".sheet")
  width = tab.bounding_box(paper).width
  (x, y) = ((0.07 * width).round(), (0.82 * width).round())
  match pointer {
    :mouse => {
      tab.point_at(paper, x, y)
      tab.pointer_down()
      for (right, down) in path { tab.point_at(paper, x + right, y + down) }
      tab.pointer_up()
    }
    :finger => {
      tab.finger_down(paper, x, y)
      for (right, down) in path { tab.finger_move(paper, x + right, y + down) }
      tab.finger_up()
    }
  }
}

test "on any screen, a press is a tap until it's 5 pixels from where it began, and then a drag" {
  set_time_limit(3m)
  (pointer, width) = (each(Pointer.all), each(390, 1280))
  tab = if pointer == :finger { open_phone() } else { open_tab("/") }
  tab.resize(width, 1400)

  // This is within reach of the peg at (70, 880), so the least drag would move it.
  for _ in 0..2 { tab.press_in("Pin A", "up") }
  before = laid_out(tab)
  tab.click("Skip to the end")
  ways = [(1.0, 0.0), (0.0, 1.0), (-1.0, 0.0), (0.0, -1.0), (0.6, -0.8), (-0.8, 0.6)]
  for reach in [1.0, 4.9] {
    open_card(tab, "B")
    press_pin(tab, pointer, ways.map(((right, down)) => (reach * right, reach * down)))
    expect tab.is_visible("Card A") and laid_out(tab) == before and hops_shown(tab) == 40_000
  }

  for far in [(5.0, 0.0), (0.0, -5.0), (-4.0, 4.0)] {
    press_pin(tab, pointer, [far, (0.0, 0.0)])
    expect pin_place(tab, "A") == "translate(70 880)"
    tab.click("Undo")
    expect laid_out(tab) == before
  }
}
