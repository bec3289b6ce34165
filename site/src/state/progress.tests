import test_tabs { BrowserTab, open_tab }
import ../helpers {
  cards_shown, laid_out, mend_triangle, open_card, open_leaf, open_with_save, pin_place, sealed,
  sheet, turns,
}
import ../rules/fixtures { triangle_code }

with test_tabs

test "Undo and Redo in either tab go to the latest change, whichever tab made it" {
  (first, second) = (open_tab("/"), open_tab("/"))
  first.type("Turn", "35")
  open_card(second, "B")
  second.type("Turn", "10")
  expect first.is_enabled("Undo")
  first.click("Undo")
  for tab in [first, second] { expect turns(tab) == ["35° clockwise", "no turn"] }
  second.click("Redo")
  for tab in [first, second] { expect turns(tab) == ["35° clockwise", "10° clockwise"] }
}

test "what was saved before there were steps opens with none, and Undo goes back to it" {
  tab = open_with_save(
    `{"open":"lace","decks":{"lace":"0008000046037000d701080003a2037000b4"},"matched":["fern"]}`
  )
  expect tab.is_visible("The Lace") and turns(tab) == ["35° clockwise", "no turn"]
  expect tab.is_disabled("Undo") and tab.is_disabled("Redo") and tab.is_visible(", matched")
  tab.click("Start over")
  tab.reload()
  expect tab.is_enabled("Undo")
  tab.click("Undo")
  expect turns(tab) == ["35° clockwise", "no turn"] and tab.is_disabled("Undo")
}

// The page saved this before cards had widths. A was turned to 35°, then to 70°, and then undone.
const saved_before_widths = """
  \{"open":"","decks":\{"triangle":"0008000046037000d701080003a2037000b40208000320012c00b4"},
  "histories":\{"triangle":\{"past":["0008000046037000b401080003a2037000b40208000320012c00b4"],
  "start":"0008000046037000d701080003a2037000b40208000320012c00b4",
  "future":["0008000046037000fa01080003a2037000b40208000320012c00b4"]}},"matched":[]}
  """

test "cards and steps that were saved before there were widths open as they did" {
  tab = open_with_save(saved_before_widths)
  expect cards_shown(tab)[0] == "Card A: 1/2 of the way, 35° clockwise"
  expect tab.value("Width") == "4" and not tab.is_checked("Mirror")
  for (button, turn) in [
    ("Redo", "70° clockwise"), ("Undo", "35° clockwise"), ("Undo", "no turn"),
  ] {
    tab.click(button)
    expect turns(tab) == [turn, "no turn"]
  }

  expect tab.is_disabled("Undo") and tab.is_disabled("Start over")
}

test "a change in another tab splits a gesture, and each part can be undone" {
  (first, second) = (open_tab("/"), open_tab("/"))
  first.focus("Pin A")
  first.key_down("up")
  second.type("Turn", "35")
  first.key_repeat("up")
  first.key_up("up")
  for (down, turn) in [(870, "35° clockwise"), (870, "no turn"), (880, "no turn")] {
    second.click("Undo")
    expect pin_place(first, "A") == "translate(70 {down})" and turns(first)[0] == turn
  }
}

test "work that a tab never heard of can be brought back after that tab changes the cards" {
  other = open_tab("/", browser: "other")
  other.type("Turn", "35")
  tab = open_tab("/")
  tab.store(:local, "flea-progress", other.stored(:local, "flea-progress"), is_heard: false)
  tab.click("Add a card")
  tab.click("Undo")
  expect laid_out(tab) == laid_out(other)
}

test "Undo and Redo go on working while nothing can be saved" {
  tab = open_tab("/")
  tab.type("Turn", "10")
  tab.set_storage_full(true)
  for turn in ["20", "30"] { tab.type("Turn", turn) }
  for (button, turn) in [("Undo", 20), ("Undo", 10), ("Redo", 20)] {
    tab.click(button)
    expect turns(tab)[0] == "{turn}° clockwise"
  }
}

test "saved steps that can't be read are forgotten, and new ones work" {
  damaged = `{"decks":{"triangle":"00"},"histories":{"triangle":{"past":["zz"],"start":"00"}}}`
  tab = open_with_save(damaged)
  dealt = laid_out(tab)
  tab.type("Turn", "35")
  tab.click("Undo")
  expect laid_out(tab) == dealt and tab.is_disabled("Undo")
}

fn all_saved(tab: BrowserTab) -> List<(Text, Text?)> {
  tab.stored_keys(:local).map(key => (key, tab.stored(:local, key)))
}

fn deliver(saves: [(Text, Text?)], tab: BrowserTab) {
  for (key, text) in saves { tab.store(:local, key, text) }
}

type Gesture = pin | slider | arrow

// Takes a gesture on card A a little further. It begins at stage 0, and ends at stage 3.
fn go_on(tab: BrowserTab, gesture: Gesture, stage: Int) {
  match gesture {
    :pin => tab.point_at(sheet(), 500.0 + 50.0 * F64(stage), 60.0)
    :slider => tab.point_at("Turn", 20.0 + 30.0 * F64(stage), 10.0)
    :arrow => if stage == 0 { tab.focus("Pin A") } else { tab.key_repeat("down") }
  }

  if stage == 0 {
    if gesture == :arrow { tab.key_down("down") } else { tab.pointer_down() }
  }

  if stage == 3 {
    if gesture == :arrow { tab.key_up("down") } else { tab.pointer_up() }
  }
}

// Storage has no lock, so two windows can each save before they've heard from the other, and then
// the later text wins. Here they're in separate browsers, and the test carries their saves across.
test "a match and a gesture in another window are both kept whole, whichever is saved last" {
  set_time_limit(3m)
  (gesture, is_match_last) = (each(Gesture.all), each(false, true))
  (hopper, dragger) = (open_tab("/", browser: "hopper"), open_tab("/", browser: "dragger"))
  mend_triangle(hopper)
  deliver(all_saved(hopper), dragger)
  open_leaf(dragger, "Sketchbook")
  sketched = laid_out(dragger)
  for stage in 0..2 { go_on(dragger, gesture, stage) }
  agreed = all_saved(dragger)
  deliver(agreed, hopper)

  hopper.click("Skip to the end")
  go_on(dragger, gesture, 2)
  order = if is_match_last { [dragger, hopper] } else { [hopper, dragger] }
  saves = order.flat_map(tab => all_saved(tab).filter(it => not agreed.has(it)))
  expect saves.size >= 2
  for tab in order { deliver(saves, tab) }
  go_on(dragger, gesture, 3)
  deliver(all_saved(dragger), hopper)

  expect hopper.is_visible("A match!") and laid_out(dragger) != sketched
  for tab in order {
    expect sealed(tab) == ["Triangle"]
    tab.reload()
    expect sealed(tab) == ["Triangle"]
  }

  dragger.click("Undo")
  expect laid_out(dragger) == sketched and dragger.is_disabled("Undo")
}

// The Triangle was matched. Then the Sketchbook's card A was turned, and its pin was moved down.
const saved_with_its_seals = """
  \{"open":"sketchbook","decks":\{
  "triangle":"{triangle_code}",
  "sketchbook":"000c0001f4009600d7010c00034e02bc00b4020c00009a02bc00b403020001f401f400c8"},
  "histories":\{"triangle":\{"past":[],
  "start":"0008000046037000b401080003a2037000b40208000320012c00b4","future":[]},"sketchbook":\{
  "past":["000c0001f4006400b4010c00034e02bc00b4020c00009a02bc00b403020001f401f400c8"],
  "start":"000c0001f4006400d7010c00034e02bc00b4020c00009a02bc00b403020001f401f400c8","future":[]}},
  "matched":["triangle"]}
  """

test "a save that has its seals beside its cards keeps them, and its cards and its steps" {
  fresh = open_tab("/", browser: "fresh")
  open_leaf(fresh, "Sketchbook")
  tab = open_with_save(saved_with_its_seals)
  expect sealed(tab) == ["Triangle"]
  expect pin_place(tab, "A") == "translate(500 150)" and turns(tab)[0] == "35° clockwise"
  for _ in 0..2 { tab.click("Undo") }
  expect laid_out(tab) == laid_out(fresh) and tab.is_disabled("Undo")

  open_leaf(tab, "Snowflake")
  tab.type("Part of the way", "11")
  for button in ["Same hop for all", "Add a card", "Skip to the end"] { tab.click(button) }
  tab.reload()
  expect sealed(tab) == ["Triangle", "Snowflake"]
}
