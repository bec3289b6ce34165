import test_tabs { css, open_tab }
import ../helpers { cards_shown, counts_shown, drag_pin, inks_near, open_leaf }

with test_tabs

test "a sketch is drawn and counted, but not judged" {
  tab = open_tab("/")
  open_leaf(tab, "Sketchbook")
  tab.click("Skip to the end")
  expect counts_shown(tab).sum() == 40_000 and tab.count(css(".scores")) == 0
  expect tab.has_text(css(".subject"), "Point at a footprint")
}

test "the draft follows a pin that's moved" {
  tab = open_tab("/")
  open_leaf(tab, "Sketchbook")
  expect inks_near(tab, "#tracing", 900.0, 110.0) == []
  drag_pin(tab, (500.0, 100.0), (920.0, 90.0))
  expect inks_near(tab, "#tracing", 900.0, 110.0) != []
}

test "each surprise is new, can be run, and is still there after a reload" {
  tab = open_tab("/")
  open_leaf(tab, "Sketchbook")
  for _ in 0..3 {
    before = cards_shown(tab)
    tab.click("Surprise me")
    expect cards_shown(tab) != before and counts_shown(tab) == []
    tab.click("One hop")
  }

  last = cards_shown(tab)
  tab.reload()
  expect cards_shown(tab) == last and tab.is_visible("The Sketchbook")
}
