import test_tabs { css, open_tab, role, wait }
import ../helpers { counts_shown, hops_shown, is_inside, pin_place, toggle_bans }

with test_tabs

test "the keys run the flea, but not past a dead end" {
  tab = open_tab("/")
  tab.press("o")
  wait(1s)
  expect hops_shown(tab) == 1
  tab.press("h")
  expect tab.is_visible("Pause")
  tab.press("s")
  expect hops_shown(tab) == 40_000

  toggle_bans(tab, "A", ["A", "B", "C"])
  for key in ["h", "o", "s", "a", "b"] { tab.press(key) }
  wait(2s)
  expect counts_shown(tab) == [] and tab.is_disabled("Let it hop")
}

test "the help opens and closes" {
  tab = open_tab("/")
  tab.click("How it works")
  expect tab.has_text(role(:dialog), "Its first 40 hops are a warm-up.")
  expect tab.has_text(role(:dialog), "by the card's Width, and Mirror swaps left and right.")
  expect tab.has_text(role(:dialog), "the flea makes one hop with your card, and waits.")
  expect tab.has_text(role(:dialog), "Play C") and not tab.has_text(role(:dialog), "Play D")
  tab.press("escape")
  expect tab.count(css("dialog")) == 0
}

test "the help opens at its top, though it's taller than the window" {
  tab = open_tab("/")
  tab.resize(each(1280, 390), 800)
  tab.click("How it works")
  wait(1s)
  expect is_inside(tab.bounding_box(css("dialog h2")), tab.bounding_box(css("dialog")))
}

test "H acts once while it's held, and again at the next press" {
  tab = open_tab("/")
  tab.key_down("h")
  for _ in 0..3 {
    tab.key_repeat("h")
    expect tab.is_visible("Pause")
  }

  tab.key_up("h")
  tab.press("h")
  expect tab.is_visible("Carry on")
}

test "whatever the flea is doing, holding H does just what one press does" {
  set_time_limit(2m)
  (keys, label) = each(("", "Pause"), ("h", "Carry on"), ("hh", "Pause"), ("s", "Pause"))
  tab = open_tab("/")
  for key in keys.chars { tab.press("{key}") }
  tab.key_down("h")
  for _ in 0..4 {
    expect tab.texts(css(".go")) == [label]
    tab.key_repeat("h")
  }
}

test "O and Undo go on repeating while they're held" {
  tab = open_tab("/")
  for _ in 0..3 { tab.press_in("Pin A", "up") }
  for key in ["ctrl", "z"] { tab.key_down(key) }
  tab.key_repeat("z")
  for key in ["z", "ctrl"] { tab.key_up(key) }
  expect pin_place(tab, "A") == "translate(70 870)"

  tab.key_down("o")
  tab.key_repeat("o")
  wait(1s)
  expect hops_shown(tab) == 2
}
