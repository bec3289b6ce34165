import test_tabs { BrowserTab, open_blank_tab, open_tab }
import ../helpers { cards_shown, laid_out, open_card, open_leaf }

with test_tabs

// The turns of the first two cards.
fn turns(tab: BrowserTab) -> List<Text> {
  cards_shown(tab)[..2].map(card => card.cut_text("of the way, ").1 else panic("it's {card}"))
}

test "a sketch outlasts Surprise me, a look at another plate and a reload" {
  tab = open_tab("/")
  open_leaf(tab, "Sketchbook")
  tab.type("Turn", "35")
  sketched = laid_out(tab)
  tab.click("Surprise me")
  surprise = laid_out(tab)
  open_leaf(tab, "Fern")
  expect tab.is_disabled("Undo")

  tab.reload()
  open_leaf(tab, "Sketchbook")
  expect tab.is_enabled("Undo")
  tab.click("Undo")
  expect laid_out(tab) == sketched and cards_shown(tab).size == 4
  expect turns(tab)[0] == "35° clockwise"
  tab.click("Undo")
  expect turns(tab)[0] == "no turn" and tab.is_disabled("Undo")

  tab.reload()
  for _ in 0..2 { tab.click("Redo") }
  expect laid_out(tab) == surprise and tab.is_disabled("Redo")
}

test "Undo and Redo in either tab go to the latest change, whichever tab made it" {
  (first, second) = (open_tab("/"), open_tab("/"))
  first.type("Turn", "35")
  open_card(second, "B")
  second.type("Turn", "10")
  expect first.is_enabled("Undo")
  first.click("Undo")
  for tab in [first, second] { expect turns(tab) == ["35° clockwise", "no turn"] }
  second.click("Redo")
  for tab in [first, second] { expect turns(tab) == ["35° clockwise", "10° clockwise"] }
}

test "what was saved before there were steps opens with none, and Undo goes back to it" {
  tab = open_blank_tab()
  tab.store(
    :local,
    "flea-progress",
    `{"open":"lace","decks":{"lace":"0008000046037000d701080003a2037000b4"},"matched":["fern"]}`,
  )

  tab.visit("/")
  expect tab.is_visible("The Lace") and turns(tab) == ["35° clockwise", "no turn"]
  expect tab.is_disabled("Undo") and tab.is_disabled("Redo") and tab.is_visible(", matched")
  tab.click("Start over")
  tab.reload()
  expect tab.is_enabled("Undo")
  tab.click("Undo")
  expect turns(tab) == ["35° clockwise", "no turn"] and tab.is_disabled("Undo")
}
