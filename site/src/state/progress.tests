// Saves that an older page wrote, saves that are damaged, and saves that fail.
import test_tabs { open_tab }
import ../helpers { cards_shown, laid_out, open_leaf, open_with_save, pin_place, sealed, turns }
import ../rules/fixtures { triangle_code }

with test_tabs

test "what was saved before there were steps opens with none, and Undo goes back to it" {
  tab = open_with_save(
    `{"open":"lace","decks":{"lace":"0008000046037000d701080003a2037000b4"},"matched":["fern"]}`
  )
  expect tab.is_visible("The Lace") and turns(tab) == ["35° clockwise", "no turn"]
  expect tab.is_disabled("Undo") and tab.is_disabled("Redo") and tab.is_visible(", matched")
  tab.click("Start over")
  tab.reload()
  expect tab.is_enabled("Undo")
  tab.click("Undo")
  expect turns(tab) == ["35° clockwise", "no turn"] and tab.is_disabled("Undo")
}

// The page saved this before cards had widths. A was turned to 35°, then to 70°, and then undone.
const saved_before_widths = """
  \{"open":"","decks":\{"triangle":"0008000046037000d701080003a2037000b40208000320012c00b4"},
  "histories":\{"triangle":\{"past":["0008000046037000b401080003a2037000b40208000320012c00b4"],
  "start":"0008000046037000d701080003a2037000b40208000320012c00b4",
  "future":["0008000046037000fa01080003a2037000b40208000320012c00b4"]}},"matched":[]}
  """

test "cards and steps that were saved before there were widths open as they did" {
  tab = open_with_save(saved_before_widths)
  expect cards_shown(tab)[0] == "Card A: 1/2 of the way, 35° clockwise"
  expect tab.value("Width") == "4" and not tab.is_checked("Mirror")
  for (button, turn) in [
    ("Redo", "70° clockwise"), ("Undo", "35° clockwise"), ("Undo", "no turn"),
  ] {
    tab.click(button)
    expect turns(tab) == [turn, "no turn"]
  }

  expect tab.is_disabled("Undo") and tab.is_disabled("Start over")
}

// The Triangle was matched. Then the Sketchbook's card A was turned, and its pin was moved down.
const saved_with_its_seals = """
  \{"open":"sketchbook","decks":\{
  "triangle":"{triangle_code}",
  "sketchbook":"000c0001f4009600d7010c00034e02bc00b4020c00009a02bc00b403020001f401f400c8"},
  "histories":\{"triangle":\{"past":[],
  "start":"0008000046037000b401080003a2037000b40208000320012c00b4","future":[]},"sketchbook":\{
  "past":["000c0001f4006400b4010c00034e02bc00b4020c00009a02bc00b403020001f401f400c8"],
  "start":"000c0001f4006400d7010c00034e02bc00b4020c00009a02bc00b403020001f401f400c8","future":[]}},
  "matched":["triangle"]}
  """

test "a save that has its seals beside its cards keeps them, and its cards and its steps" {
  fresh = open_tab("/", browser: "fresh")
  open_leaf(fresh, "Sketchbook")
  tab = open_with_save(saved_with_its_seals)
  expect sealed(tab) == ["Triangle"]
  expect pin_place(tab, "A") == "translate(500 150)" and turns(tab)[0] == "35° clockwise"
  for _ in 0..2 { tab.click("Undo") }
  expect laid_out(tab) == laid_out(fresh) and tab.is_disabled("Undo")

  open_leaf(tab, "Snowflake")
  tab.type("Part of the way", "11")
  for button in ["Same hop for all", "Add a card", "Skip to the end"] { tab.click(button) }
  tab.reload()
  expect sealed(tab) == ["Triangle", "Snowflake"]
}

test "saved cards that can't be read are dealt afresh" {
  tab = open_with_save(`{"open":"moth","decks":{"triangle":"00ff"},"matched":[]}`)
  expect tab.is_visible("The Triangle") and pin_place(tab, "C") == "translate(800 300)"
}

test "saved steps that can't be read are forgotten, and new ones work" {
  damaged = `{"decks":{"triangle":"00"},"histories":{"triangle":{"past":["zz"],"start":"00"}}}`
  tab = open_with_save(damaged)
  dealt = laid_out(tab)
  tab.type("Turn", "35")
  tab.click("Undo")
  expect laid_out(tab) == dealt and tab.is_disabled("Undo")
}

test "Undo and Redo go on working while nothing can be saved" {
  tab = open_tab("/")
  tab.type("Turn", "10")
  tab.set_storage_full(true)
  for turn in ["20", "30"] { tab.type("Turn", turn) }
  for (button, turn) in [("Undo", 20), ("Undo", 10), ("Redo", 20)] {
    tab.click(button)
    expect turns(tab)[0] == "{turn}° clockwise"
  }
}

test "cards that couldn't be saved stay on show when another tab saves" {
  (first, second) = (open_tab("/"), open_tab("/"))
  first.type("Turn", "10")
  first.set_storage_full(true)
  first.type("Turn", "45")
  second.set_storage_full(false)
  open_leaf(second, "Lace")
  expect cards_shown(first)[0].ends_with("45° clockwise")
}
