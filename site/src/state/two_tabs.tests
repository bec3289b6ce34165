// Two tabs that share their storage. Here they take turns, and in test/two_windows.py they don't.
import test_tabs { BrowserTab, open_tab }
import ../helpers {
  cards_shown, counts_shown, laid_out, mend_triangle, open_card, open_leaf, pin_place, sealed,
  sheet, turns,
}

with test_tabs

test "two tabs keep each other's work" {
  (first, second) = (open_tab("/"), open_tab("/"))
  open_leaf(second, "Dragon")
  first.press_in("Pin C", "down")
  second.type("Turn", "-45")
  first.reload()
  expect cards_shown(first)[0].ends_with("45° counterclockwise")
  open_leaf(first, "Triangle")
  expect pin_place(first, "C") == "translate(800 310)"
}

test "a tab that was left open on a plate doesn't erase what another has since done there" {
  (first, second) = (open_tab("/"), open_tab("/"))
  first.type("Turn", "45")
  first.click("Add a card")
  second.press_in("Pin C", "down")
  first.reload()
  expect cards_shown(first).size == 4 and cards_shown(first)[0].ends_with("45° clockwise")
  expect pin_place(first, "C") == "translate(800 310)"
}

test "another tab's work on another plate leaves this one's dust and undo alone" {
  (first, second) = (open_tab("/"), open_tab("/"))
  first.type("Turn", "45")
  first.click("Skip to the end")
  open_leaf(second, "Dragon")
  second.click("Add a card")
  expect counts_shown(first).sum() == 40_000 and first.is_enabled("Undo")
}

test "a width and a mirror are copied, reach another tab, and are undone after a reload" {
  (first, second) = (open_tab("/"), open_tab("/"))
  dealt = cards_shown(first)
  box = first.bounding_box("Width")
  first.point_at("Width", box.width - 8.0, box.height / 2.0)
  first.pointer_down()
  for part in [0.75, 0.5, 0.25] { first.point_at("Width", part * box.width, box.height / 2.0) }
  first.pointer_up()
  for control in ["Mirror", "Same hop for all", "Add a card"] { first.click(control) }
  wanted = ["A", "B", "C", "D"].map(it => "Card {it}: 1/2 of the way, no turn, 1/4 width, mirrored")
  for tab in [first, second] { expect cards_shown(tab) == wanted }

  first.reload()
  expect cards_shown(first) == wanted
  for _ in 0..4 { first.click("Undo") }
  for tab in [first, second] { expect cards_shown(tab) == dealt and tab.is_disabled("Undo") }
}

test "Undo and Redo in either tab go to the latest change, whichever tab made it" {
  (first, second) = (open_tab("/"), open_tab("/"))
  first.type("Turn", "35")
  open_card(second, "B")
  second.type("Turn", "10")
  expect first.is_enabled("Undo")
  first.click("Undo")
  for tab in [first, second] { expect turns(tab) == ["35° clockwise", "no turn"] }
  second.click("Redo")
  for tab in [first, second] { expect turns(tab) == ["35° clockwise", "10° clockwise"] }
}

test "a change in another tab splits a gesture, and each part can be undone" {
  (first, second) = (open_tab("/"), open_tab("/"))
  first.focus("Pin A")
  first.key_down("up")
  second.type("Turn", "35")
  first.key_repeat("up")
  first.key_up("up")
  for (down, turn) in [(870, "35° clockwise"), (870, "no turn"), (880, "no turn")] {
    second.click("Undo")
    expect pin_place(first, "A") == "translate(70 {down})" and turns(first)[0] == turn
  }
}

test "work that a tab never heard of can be brought back after that tab changes the cards" {
  other = open_tab("/", browser: "other")
  other.type("Turn", "35")
  tab = open_tab("/")
  tab.store(:local, "flea-progress", other.stored(:local, "flea-progress"), is_heard: false)
  tab.click("Add a card")
  tab.click("Undo")
  expect laid_out(tab) == laid_out(other)
}

fn all_saved(tab: BrowserTab) -> List<(Text, Text?)> {
  tab.stored_keys(:local).map(key => (key, tab.stored(:local, key)))
}

fn deliver(saves: [(Text, Text?)], tab: BrowserTab) {
  for (key, text) in saves { tab.store(:local, key, text) }
}

type Gesture = pin | slider | arrow

// Takes a gesture on card A a little further. It begins at stage 0, and ends at stage 3.
fn go_on(tab: BrowserTab, gesture: Gesture, stage: Int) {
  match gesture {
    :pin => tab.point_at(sheet(), 500.0 + 50.0 * F64(stage), 60.0)
    :slider => tab.point_at("Turn", 20.0 + 30.0 * F64(stage), 10.0)
    :arrow => if stage == 0 { tab.focus("Pin A") } else { tab.key_repeat("down") }
  }

  if stage == 0 {
    if gesture == :arrow { tab.key_down("down") } else { tab.pointer_down() }
  }

  if stage == 3 {
    if gesture == :arrow { tab.key_up("down") } else { tab.pointer_up() }
  }
}

// Storage has no lock, so two windows can each save before they've heard from the other, and then
// the later text wins. Here they're in separate browsers, and the test carries their saves across.
test "a match and a gesture in another window are both kept whole, whichever is saved last" {
  set_time_limit(3m)
  (gesture, is_match_last) = (each(Gesture.all), each(false, true))
  (hopper, dragger) = (open_tab("/", browser: "hopper"), open_tab("/", browser: "dragger"))
  mend_triangle(hopper)
  deliver(all_saved(hopper), dragger)
  open_leaf(dragger, "Sketchbook")
  sketched = laid_out(dragger)
  for stage in 0..2 { go_on(dragger, gesture, stage) }
  agreed = all_saved(dragger)
  deliver(agreed, hopper)

  hopper.click("Skip to the end")
  go_on(dragger, gesture, 2)
  order = if is_match_last { [dragger, hopper] } else { [hopper, dragger] }
  saves = order.flat_map(tab => all_saved(tab).filter(it => not agreed.has(it)))
  expect saves.size >= 2
  for tab in order { deliver(saves, tab) }
  go_on(dragger, gesture, 3)
  deliver(all_saved(dragger), hopper)

  expect hopper.is_visible("A match!") and laid_out(dragger) != sketched
  for tab in order {
    expect sealed(tab) == ["Triangle"]
    tab.reload()
    expect sealed(tab) == ["Triangle"]
  }

  dragger.click("Undo")
  expect laid_out(dragger) == sketched and dragger.is_disabled("Undo")
}
