import test_tabs { BrowserTab, css, open_tab }
import ../helpers { laid_out, sheet }

with test_tabs

type Handle = pin | stride | turn

// Drags one of card A's handles by way of these pixels to the right of where it is, and lets go.
fn drag(tab: BrowserTab, handle: Handle, path: [F64]) {
  target = match handle {
    :pin => css(".sheet")
    :stride => "Part of the way"
    :turn => "Turn"
  }

  box = tab.bounding_box(target)
  (x, y) = match handle {
    :pin => (0.07 * box.width, 0.84 * box.height)
    :stride => (8.0 / 14.0 * box.width, box.height / 2.0)
    :turn => (box.width / 2.0, box.height / 2.0)
  }

  before = laid_out(tab)
  tab.point_at(target, x, y)
  tab.pointer_down()
  for right in path {
    tab.point_at(target, x + right, y)
    expect (laid_out(tab) == before) == (right == 0.0)

    // A key that's let go in mid-drag doesn't end the drag.
    tab.key_down("shift")
    tab.key_up("shift")
  }

  tab.pointer_up()
}

// The cards after each press of a button, until it's disabled.
fn walk(tab: BrowserTab, button: Str) -> List<List<Text>> {
  var seen = List<List<Text>>()
  while tab.is_enabled(button) {
    tab.click(button)
    seen.push(laid_out(tab))
  }

  seen
}

test "whatever is dragged, it's one step if the cards end up changed, and otherwise none" {
  set_time_limit(2m)
  (handle, last) = (each(Handle.all), each(0.0, 60.0))
  tab = open_tab("/")
  var versions: List<List<Text>> = [laid_out(tab)]
  for ban in ["B may follow A", "C may follow A"] {
    tab.click(ban)
    versions.push(laid_out(tab))
  }

  tab.click("Undo")
  drag(tab, handle, [90.0, 0.0, 40.0, last])
  if last != 0.0 { versions[2] = laid_out(tab) }
  expect walk(tab, "Redo") == if last == 0.0 { versions[2..] } else { [] }
  expect walk(tab, "Undo") == versions[..2].reversed()
  expect walk(tab, "Redo") == versions[1..]
}
