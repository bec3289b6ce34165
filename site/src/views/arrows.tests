import test_tabs { open_tab }

with test_tabs

test "a pin and the magnifying glass take plain and shifted arrows, held or not, and no others" {
  set_time_limit(2m)
  (target, x, y, is_after_run) =
    each(("Pin A", 70, 880, false), ("Pin C", 800, 300, true), ("Magnifying glass", 500, 500, true))
  tab = open_tab("/")
  if is_after_run { tab.click("Skip to the end") }
  tab.focus(target)
  for held in ["alt", "ctrl", "meta", "alt+shift", "ctrl+shift", "meta+shift"] {
    for arrow in ["left", "right", "up", "down"] {
      tab.press("{held}+{arrow}")
      expect tab.attribute(target, "transform") == "translate({x} {y})"
    }
  }

  tab.key_down("down")
  for _ in 0..2 { tab.key_repeat("down") }
  tab.key_up("down")
  for key in ["shift", "left"] { tab.key_down(key) }
  tab.key_repeat("left")

  // Pin A stops at the sheet's edge.
  expect tab.attribute(target, "transform") == "translate({max(x - 100, 0)} {y + 30})"
}
