import test_tabs { BrowserTab, open_tab, wait }
import ../helpers {
  cards_shown, counts_shown, flea_place, open_card, open_leaf, set_width, toggle_bans,
  toggle_mirror,
}

with test_tabs

test "the width and the mirror are told after the turn and before the bans, unless they're plain" {
  tab = open_tab("/")
  expect ["min", "max"].map(name => tab.attribute("Width", name) else "") == ["0", "4"]
  for notch, words in [", flat", ", 1/4 width", ", 1/2 width", ", 3/4 width", ""] {
    set_width(tab, "B", notch)
    expect cards_shown(tab)[1] == "Card B: 1/2 of the way, no turn{words}"
  }

  toggle_mirror(tab, "B")
  set_width(tab, "C", 3)
  toggle_mirror(tab, "C")
  toggle_bans(tab, "C", ["A"])
  expect cards_shown(tab) == [
    "Card A: 1/2 of the way, no turn",
    "Card B: 1/2 of the way, no turn, mirrored",
    "Card C: 1/2 of the way, no turn, 3/4 width, mirrored, never followed by A",
  ]
  expect tab.value("Width") == "3" and tab.is_checked("Mirror")
  open_card(tab, "A")
  expect tab.value("Width") == "4" and not tab.is_checked("Mirror")
}

// Makes one hop on a swept sheet, and returns where the flea lands.
fn first_landing(tab: BrowserTab) -> (F64, F64) {
  tab.click("One hop")
  wait(1s)
  expect counts_shown(tab) == [1]
  flea_place(tab)
}

test "a narrowed, mirrored and turned hop is one hop, and lands where its card says" {
  tab = open_tab("/")
  open_leaf(tab, "Sketchbook")
  for _ in 0..3 { tab.click("Remove") }
  tab.type("Part of the way", "8")
  tab.type("Turn", "90")
  tab.type("Width", "2")
  tab.click("Mirror")
  expect cards_shown(tab) == ["Card D: 1/2 of the way, 90° clockwise, 1/2 width, mirrored"]
  expect first_landing(tab) == (440.0, 515.0)
  tab.click("Mirror")
  expect first_landing(tab) == (440.0, 485.0)
  tab.type("Width", "0")
  for _ in 0..2 {
    expect first_landing(tab) == (440.0, 500.0)
    tab.click("Mirror")
  }

  tab.type("Width", "4")
  expect first_landing(tab) == (440.0, 470.0)
}
