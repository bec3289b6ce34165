import test_tabs { css, open_tab }
import ../helpers { has_ink, inks_near, open_card }

with test_tabs

test "the tracing shows the open card's copy of the target, in its ink" {
  tab = open_tab("/")

  // Card A's copy is the triangle's bottom left third, and card B's is the bottom right.
  expect has_ink(inks_near(tab, "#tracing", 90.0, 871.0), 36, 73, 155)
  expect inks_near(tab, "#tracing", 910.0, 871.0) == []
  open_card(tab, "B")
  expect has_ink(inks_near(tab, "#tracing", 910.0, 871.0), 29, 122, 77)
  expect inks_near(tab, "#tracing", 90.0, 871.0) == []
}

test "the tracing is lifted by its switch, and while the flea is out" {
  tab = open_tab("/")
  tab.click("Tracing paper")
  expect tab.count(css("#tracing")) == 0
  tab.click("Tracing paper")
  expect tab.count(css("#tracing")) == 1
  tab.click("One hop")
  expect tab.count(css("#tracing")) == 0
}
