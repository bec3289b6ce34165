import test_tabs { css, open_tab, role, wait }
import ../helpers { is_inside }

with test_tabs

test "the help opens and closes" {
  tab = open_tab("/")
  tab.click("How it works")
  expect tab.has_text(role(:dialog), "Its first 40 hops are a warm-up.")
  expect tab.has_text(role(:dialog), "by the card's Width, and Mirror swaps left and right.")
  expect tab.has_text(role(:dialog), "the flea makes one hop with your card, and waits.")
  expect tab.has_text(role(:dialog), "Play C") and not tab.has_text(role(:dialog), "Play D")
  tab.press("escape")
  expect tab.count(css("dialog")) == 0
}

test "the help opens at its top, though it's taller than the window" {
  tab = open_tab("/")
  tab.resize(each(1280, 390), 800)
  tab.click("How it works")
  wait(1s)
  expect is_inside(tab.bounding_box(css("dialog h2")), tab.bounding_box(css("dialog")))
}
