// Each plate after the Triangle is matched with the page's own controls. The Triangle is matched in
// report.tests.
import test_tabs { BrowserTab, css, open_tab }
import ../helpers {
  cards_shown, counts_shown, drag_pin, grow_spleenwort, open_leaf, set_hop, toggle_bans,
}

with test_tabs

fn expect_match_leads_to(tab: BrowserTab, next: Str) {
  tab.click("Skip to the end")
  expect tab.is_visible("A match!") and tab.is_visible("On to the {next}")
}

test "the snowflake's hint solves it" {
  tab = open_tab("/")
  open_leaf(tab, "Snowflake")
  tab.type("Part of the way", "11")
  tab.click("Same hop for all")
  tab.click("Add a card")
  tab.click("Skip to the end")
  expect tab.is_visible("A match!") and counts_shown(tab).sum() == 40_000
}

test "a turn and a longer hop solve the ammonite, which leads to the lace" {
  tab = open_tab("/")
  open_leaf(tab, "Ammonite")
  tab.type("Turn", "-35")
  set_hop(tab, "B", "3/4", 0)
  expect_match_leads_to(tab, "Lace")
}

test "the lace's strays point to its bans" {
  tab = open_tab("/")
  open_leaf(tab, "Lace")
  tab.click("Skip to the end")
  expect tab.texts(css(".pair")).sorted() == ["A then A", "B then B", "C then C", "D then D"]
  for card in ["A", "B", "C", "D"] { toggle_bans(tab, card, [card]) }
  tab.click("Skip to the end")
  expect tab.is_visible("A match!")
}

test "forbidding each card's neighbors solves the star, which leads to the fern" {
  tab = open_tab("/")
  open_leaf(tab, "Star")
  toggle_bans(tab, "A", ["B", "E"])
  toggle_bans(tab, "B", ["A", "C"])
  toggle_bans(tab, "C", ["B", "D"])
  toggle_bans(tab, "D", ["C", "E"])
  toggle_bans(tab, "E", ["A", "D"])
  expect_match_leads_to(tab, "Fern")
}

test "the fern's hint solves it" {
  tab = open_tab("/")
  open_leaf(tab, "Fern")
  set_hop(tab, "A", "1/6", 5)
  set_hop(tab, "B", "2/3", -60)
  set_hop(tab, "C", "2/3", 55)
  tab.click("Skip to the end")
  expect tab.is_visible("A match!")
}

test "a moved pin and two turns solve the dragon, which leads to the coast" {
  tab = open_tab("/")
  open_leaf(tab, "Dragon")
  tab.type("Turn", "-45")
  drag_pin(tab, (840.0, 600.0), (608.0, 484.0))
  set_hop(tab, "B", "1−1/√2", -135)
  expect_match_leads_to(tab, "Coast")
}

test "the coast and the spleenwort follow the dragon, and their hints solve them" {
  set_time_limit(2m)
  tab = open_tab("/")
  expect tab.texts(css(".name"))[6..] == ["Dragon", "Coast", "Spleenwort", "Sketchbook"]
  open_leaf(tab, "Coast")
  tab.click("Skip to the end")
  expect tab.is_visible("Plate VIII") and tab.is_visible("Not yet")
  for (card, turn) in [("A", 150), ("B", -150)] {
    set_hop(tab, card, "1−1/√3", turn)
    tab.click("Mirror")
  }

  tab.click("Skip to the end")
  expect tab.is_visible("A match!") and tab.has_text(css(".moral"), "Koch's curve")

  tab.click("On to the Spleenwort")
  tab.click("Skip to the end")
  expect tab.is_visible("Plate IX") and tab.is_visible("Not yet")
  grow_spleenwort(tab)
  expect cards_shown(tab) == [
    "Card A: 1/6 of the way, 5° clockwise",
    "Card B: 2/3 of the way, 50° counterclockwise, 3/4 width",
    "Card C: 2/3 of the way, 60° clockwise, 3/4 width, mirrored",
    "Card D: 4/5 of the way, no turn, flat",
  ]

  tab.click("Skip to the end")
  expect tab.is_visible("A match!") and tab.has_text(css(".moral"), "Barnsley's fern")
  expect tab.count(css(".seal")) == 2 and tab.is_visible("On to the Sketchbook")
}
