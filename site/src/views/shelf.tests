import test_tabs { css, open_tab, wait }
import ../helpers {
  cards_shown, counts_shown, grow_spleenwort, inks_near, mend_triangle, open_card, open_leaf,
  pin_place, toggle_bans,
}

with test_tabs

test "a match seals its plate and leads on, and a miss doesn't" {
  tab = open_tab("/")
  tab.click("Skip to the end")
  expect tab.count(css(".seal")) == 0
  mend_triangle(tab)
  tab.click("Skip to the end")
  tab.click("On to the Snowflake")
  expect tab.is_visible("The Snowflake") and not tab.is_visible("A match!")

  tab.reload()
  expect tab.is_visible("The Snowflake") and tab.count(css(".seal")) == 1
  expect tab.has_text(css("[role=tab]:has(.seal)"), "Triangle")
}

test "the snowflake's hint solves it" {
  tab = open_tab("/")
  open_leaf(tab, "Snowflake")
  tab.type("Part of the way", "11")
  tab.click("Same hop for all")
  tab.click("Add a card")
  tab.click("Skip to the end")
  expect tab.is_visible("A match!") and counts_shown(tab).sum() == 40_000
}

test "the lace's strays point to its bans" {
  tab = open_tab("/")
  open_leaf(tab, "Lace")
  tab.click("Skip to the end")
  expect tab.texts(css(".pair")).sorted() == ["A then A", "B then B", "C then C", "D then D"]
  for card in ["A", "B", "C", "D"] { toggle_bans(tab, card, [card]) }
  tab.click("Skip to the end")
  expect tab.is_visible("A match!")
}

test "the fern's hint solves it" {
  tab = open_tab("/")
  open_leaf(tab, "Fern")
  for (card, notch, turn) in [("A", "1", "5"), ("B", "11", "-60"), ("C", "11", "55")] {
    open_card(tab, card)
    tab.type("Part of the way", notch)
    tab.type("Turn", turn)
  }

  tab.click("Skip to the end")
  expect tab.is_visible("A match!")
}

test "the coast and the spleenwort follow the dragon, and their hints solve them" {
  set_time_limit(2m)
  tab = open_tab("/")
  expect tab.texts(css(".name"))[6..] == ["Dragon", "Coast", "Spleenwort", "Sketchbook"]
  open_leaf(tab, "Coast")
  tab.click("Skip to the end")
  expect tab.is_visible("Plate VIII") and tab.is_visible("Not yet")
  for (card, turn) in [("A", "150"), ("B", "-150")] {
    open_card(tab, card)
    tab.type("Part of the way", "7")
    tab.type("Turn", turn)
    tab.click("Mirror")
  }

  tab.click("Skip to the end")
  expect tab.is_visible("A match!") and tab.has_text(css(".moral"), "Koch's curve")

  tab.click("On to the Spleenwort")
  tab.click("Skip to the end")
  expect tab.is_visible("Plate IX") and tab.is_visible("Not yet")
  grow_spleenwort(tab)
  expect cards_shown(tab) == [
    "Card A: 1/6 of the way, 5° clockwise",
    "Card B: 2/3 of the way, 50° counterclockwise, 3/4 width",
    "Card C: 2/3 of the way, 60° clockwise, 3/4 width, mirrored",
    "Card D: 4/5 of the way, no turn, flat",
  ]

  tab.click("Skip to the end")
  expect tab.is_visible("A match!") and tab.has_text(css(".moral"), "Barnsley's fern")
  expect tab.count(css(".seal")) == 2 and tab.is_visible("On to the Sketchbook")
}

test "turning the page stops the flea, and each plate keeps its own cards" {
  tab = open_tab("/")
  tab.press_in("Pin C", "down")
  tab.click("Let it hop")
  wait(2s)
  open_leaf(tab, "Dragon")
  wait(2s)
  expect cards_shown(tab).size == 2 and counts_shown(tab) == [] and tab.is_visible("Let it hop")
  open_leaf(tab, "Triangle")
  expect pin_place(tab, "C") == "translate(800 310)"
  tab.reload()
  expect pin_place(tab, "C") == "translate(800 310)"
}

test "the sheet shows the target of the plate that's open" {
  tab = open_tab("/")
  expect inks_near(tab, ".guide", 90.0, 871.0) != [] and inks_near(tab, ".guide", 90.0, 409.0) == []
  open_leaf(tab, "Star")
  expect inks_near(tab, ".guide", 90.0, 871.0) == [] and inks_near(tab, ".guide", 90.0, 409.0) != []
}
