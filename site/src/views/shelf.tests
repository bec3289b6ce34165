import test_tabs { css, open_tab, wait }
import ../helpers {
  cards_shown, counts_shown, inks_near, mend_triangle, open_card, open_leaf, pin_place,
}

with test_tabs

test "a match seals its plate and leads on, and a miss doesn't" {
  tab = open_tab("/")
  tab.click("Skip to the end")
  expect tab.count(css(".seal")) == 0
  mend_triangle(tab)
  tab.click("Skip to the end")
  tab.click("On to the Snowflake")
  expect tab.is_visible("The Snowflake") and not tab.is_visible("A match!")

  tab.reload()
  expect tab.is_visible("The Snowflake") and tab.count(css(".seal")) == 1
  expect tab.has_text(css("[role=tab]:has(.seal)"), "Triangle")
}

test "turning the page stops the flea, and each plate keeps its own cards" {
  tab = open_tab("/")
  tab.press_in("Pin C", "down")
  tab.click("Let it hop")
  wait(2s)
  open_leaf(tab, "Dragon")
  wait(2s)
  expect cards_shown(tab).size == 2 and counts_shown(tab) == [] and tab.is_visible("Let it hop")
  open_leaf(tab, "Triangle")
  expect pin_place(tab, "C") == "translate(800 310)"
  tab.reload()
  expect pin_place(tab, "C") == "translate(800 310)"
}

test "another plate opens at card A, and the tracing paper stays off until a reload" {
  tab = open_tab("/")
  open_card(tab, "C")
  tab.click("Tracing paper")
  open_leaf(tab, "Fern")
  expect tab.is_visible("Card A") and tab.count(css("#tracing")) == 0 and tab.is_disabled("Undo")
  tab.reload()
  expect tab.is_visible("The Fern") and tab.is_checked("Tracing paper")
  expect tab.count(css("#tracing")) == 1
}

test "the sheet shows the target of the plate that's open" {
  tab = open_tab("/")
  expect inks_near(tab, ".guide", 90.0, 871.0) != [] and inks_near(tab, ".guide", 90.0, 409.0) == []
  open_leaf(tab, "Star")
  expect inks_near(tab, ".guide", 90.0, 871.0) == [] and inks_near(tab, ".guide", 90.0, 409.0) != []
}
