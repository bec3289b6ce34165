import test_tabs { css, open_tab, role, wait }
import ../helpers {
  cards_shown, counts_shown, hops_shown, is_inside, open_leaf, pin_place, sheet, toggle_bans,
}

with test_tabs

test "a whole drag is one step to undo, and the next drag is another" {
  tab = open_tab("/")
  for (from, to) in [(800.0, 700.0), (700.0, 600.0)] {
    tab.point_at(sheet(), from, 260.0)
    tab.pointer_down()
    tab.point_at(sheet(), 750.0, 400.0)
    tab.point_at(sheet(), to, 260.0)
    tab.pointer_up()
  }

  tab.click("Undo")
  expect pin_place(tab, "C") == "translate(700 300)"
  tab.press("ctrl+z")
  expect pin_place(tab, "C") == "translate(800 300)" and tab.is_disabled("Undo")
  tab.press("ctrl+shift+z")
  expect pin_place(tab, "C") == "translate(700 300)"
}

test "starting over can be undone, which sweeps the dust and is saved" {
  tab = open_tab("/")
  dealt = cards_shown(tab)
  tab.type("Turn", "90")
  tab.type("Part of the way", "3")
  tab.click("Start over")
  expect cards_shown(tab) == dealt and tab.is_disabled("Start over")

  tab.click("Skip to the end")
  tab.click("Undo")
  expect cards_shown(tab)[0] == "Card A: 1/4 of the way, 90° clockwise" and counts_shown(tab) == []
  tab.click("Undo")
  tab.reload()
  expect cards_shown(tab)[0] == "Card A: 1/2 of the way, 90° clockwise"
}

test "undo never brings one plate's cards to another" {
  tab = open_tab("/")
  tab.click("Remove")
  open_leaf(tab, "Lace")
  tab.press("ctrl+z")
  expect cards_shown(tab).size == 4 and tab.is_disabled("Undo")
}

test "the keys run the flea, but not past a dead end" {
  tab = open_tab("/")
  tab.press("o")
  wait(1s)
  expect hops_shown(tab) == 1
  tab.press("h")
  expect tab.is_visible("Pause")
  tab.press("s")
  expect hops_shown(tab) == 40_000

  toggle_bans(tab, "A", ["A", "B", "C"])
  for key in ["h", "o", "s", "a", "b"] { tab.press(key) }
  wait(2s)
  expect counts_shown(tab) == [] and tab.is_disabled("Let it hop")
}

test "the help opens and closes" {
  tab = open_tab("/")
  tab.click("How it works")
  expect tab.has_text(role(:dialog), "Its first 40 hops are a warm-up.")
  expect tab.has_text(role(:dialog), "by the card's Width, and Mirror swaps left and right.")
  expect tab.has_text(role(:dialog), "the flea makes one hop with your card, and waits.")
  expect tab.has_text(role(:dialog), "Play C") and not tab.has_text(role(:dialog), "Play D")
  tab.press("escape")
  expect tab.count(css("dialog")) == 0
}

test "the help opens at its top, though it's taller than the window" {
  tab = open_tab("/")
  tab.resize(each(1280, 390), 800)
  tab.click("How it works")
  wait(1s)
  expect is_inside(tab.bounding_box(css("dialog h2")), tab.bounding_box(css("dialog")))
}

test "a pin that's dragged away and back leaves Undo and Redo as they were" {
  tab = open_tab("/")
  tab.type("Turn", "35")
  tab.click("Undo")
  tab.point_at(sheet(), 70.0, 840.0)
  tab.pointer_down()
  tab.point_at(sheet(), 500.0, 460.0)
  expect pin_place(tab, "A") == "translate(500 500)"
  tab.point_at(sheet(), 70.0, 840.0)
  tab.pointer_up()
  expect tab.is_disabled("Undo") and tab.is_enabled("Redo")
  tab.click("Redo")
  expect cards_shown(tab)[0] == "Card A: 1/2 of the way, 35° clockwise"
}

test "H acts once while it's held, and again at the next press" {
  tab = open_tab("/")
  tab.key_down("h")
  for _ in 0..3 {
    tab.key_repeat("h")
    expect tab.is_visible("Pause")
  }

  tab.key_up("h")
  tab.press("h")
  expect tab.is_visible("Carry on")
}

test "whatever the flea is doing, holding H does just what one press does" {
  set_time_limit(2m)
  (keys, label) = each(("", "Pause"), ("h", "Carry on"), ("hh", "Pause"), ("s", "Pause"))
  tab = open_tab("/")
  for key in keys.chars { tab.press("{key}") }
  tab.key_down("h")
  for _ in 0..4 {
    expect tab.texts(css(".go")) == [label]
    tab.key_repeat("h")
  }
}

test "O and Undo go on repeating while they're held" {
  tab = open_tab("/")
  for _ in 0..3 { tab.press_in("Pin A", "up") }
  for key in ["ctrl", "z"] { tab.key_down(key) }
  tab.key_repeat("z")
  for key in ["z", "ctrl"] { tab.key_up(key) }
  expect pin_place(tab, "A") == "translate(70 870)"

  tab.key_down("o")
  tab.key_repeat("o")
  wait(1s)
  expect hops_shown(tab) == 2
}

test "an arrow that's let go after the focus has left its pin is a step of its own" {
  tab = open_tab("/")
  tab.focus("Pin A")
  tab.key_down("up")
  tab.focus("One hop")
  tab.key_up("up")
  tab.type("Turn", "35")
  tab.click("Undo")
  expect pin_place(tab, "A") == "translate(70 870)"
  expect cards_shown(tab)[0] == "Card A: 1/2 of the way, no turn"
}
