import random
import test_tabs { BrowserTab, css, open_tab }
import ../helpers {
  cards_shown, laid_out, mend_triangle, open_card, open_leaf, open_with_save, pin_place, sheet,
}
import ../rules/fixtures { triangle_code }

with test_tabs

// The turns of the first two cards.
fn turns(tab: BrowserTab) -> List<Text> {
  cards_shown(tab)[..2].map(card => card.cut_text("of the way, ").1 else panic("it's {card}"))
}

test "a sketch outlasts Surprise me, a look at another plate and a reload" {
  tab = open_tab("/")
  open_leaf(tab, "Sketchbook")
  tab.type("Turn", "35")
  sketched = laid_out(tab)
  tab.click("Surprise me")
  surprise = laid_out(tab)
  open_leaf(tab, "Fern")
  expect tab.is_disabled("Undo")

  tab.reload()
  open_leaf(tab, "Sketchbook")
  expect tab.is_enabled("Undo")
  tab.click("Undo")
  expect laid_out(tab) == sketched and cards_shown(tab).size == 4
  expect turns(tab)[0] == "35° clockwise"
  tab.click("Undo")
  expect turns(tab)[0] == "no turn" and tab.is_disabled("Undo")

  tab.reload()
  for _ in 0..2 { tab.click("Redo") }
  expect laid_out(tab) == surprise and tab.is_disabled("Redo")
}

test "Undo and Redo in either tab go to the latest change, whichever tab made it" {
  (first, second) = (open_tab("/"), open_tab("/"))
  first.type("Turn", "35")
  open_card(second, "B")
  second.type("Turn", "10")
  expect first.is_enabled("Undo")
  first.click("Undo")
  for tab in [first, second] { expect turns(tab) == ["35° clockwise", "no turn"] }
  second.click("Redo")
  for tab in [first, second] { expect turns(tab) == ["35° clockwise", "10° clockwise"] }
}

test "what was saved before there were steps opens with none, and Undo goes back to it" {
  tab = open_with_save(
    `{"open":"lace","decks":{"lace":"0008000046037000d701080003a2037000b4"},"matched":["fern"]}`
  )
  expect tab.is_visible("The Lace") and turns(tab) == ["35° clockwise", "no turn"]
  expect tab.is_disabled("Undo") and tab.is_disabled("Redo") and tab.is_visible(", matched")
  tab.click("Start over")
  tab.reload()
  expect tab.is_enabled("Undo")
  tab.click("Undo")
  expect turns(tab) == ["35° clockwise", "no turn"] and tab.is_disabled("Undo")
}

// The page saved this before cards had widths. A was turned to 35°, then to 70°, and then undone.
const saved_before_widths = """
  \{"open":"","decks":\{"triangle":"0008000046037000d701080003a2037000b40208000320012c00b4"},
  "histories":\{"triangle":\{"past":["0008000046037000b401080003a2037000b40208000320012c00b4"],
  "start":"0008000046037000d701080003a2037000b40208000320012c00b4",
  "future":["0008000046037000fa01080003a2037000b40208000320012c00b4"]}},"matched":[]}
  """

test "cards and steps that were saved before there were widths open as they did" {
  tab = open_with_save(saved_before_widths)
  expect cards_shown(tab)[0] == "Card A: 1/2 of the way, 35° clockwise"
  expect tab.value("Width") == "4" and not tab.is_checked("Mirror")
  for (button, turn) in [
    ("Redo", "70° clockwise"), ("Undo", "35° clockwise"), ("Undo", "no turn"),
  ] {
    tab.click(button)
    expect turns(tab) == [turn, "no turn"]
  }

  expect tab.is_disabled("Undo") and tab.is_disabled("Start over")
}

// All the cards that a leaf has had, oldest first, and which of them are on show.
data Timeline { versions: List<List<Text>>, at: Int = 0 }

// Two plates, the Sketchbook and two dares, each with the address that puts it on the shelf.
const places: List<(Text, Text)> = [
  ("Triangle", "/"),
  ("Dragon", "/"),
  ("Sketchbook", "/"),
  ("Dare", "/?dare=0008000046037000b401080003a2037000b4"),
  ("Dare", "/?dare=0008000046037000b401080001f4008700b4"),
]

test "each leaf's steps go through just its own cards, across tabs, plates and reloads" {
  set_time_limit(12m)
  var rng = random.new(each(1..=2))
  var timelines = Map<Int, Timeline>()
  tabs = [open_tab("/"), open_tab("/")]
  for _ in 0..20 {
    (tab, place) = (tabs[rng.below(2)], rng.below(places.size))
    (title, address) = places[place]
    if title == "Dare" or rng.below(3) == 0 { tab.visit(address) }
    open_leaf(tab, title)
    edit line = timelines.get_or_insert(place, Timeline { versions: [laid_out(tab)] })
    for _ in 0..6 {
      expect laid_out(tab) == line.versions[line.at]
      expect tab.is_enabled("Undo") == (line.at > 0)
      expect tab.is_enabled("Redo") == (line.at < line.versions.size - 1)
      match rng.below(8) {
        0 | 1 => {
          tab.press("ctrl+z")
          line.at = max(line.at - 1, 0)
          continue
        }
        2 => {
          tab.press("ctrl+shift+z")
          line.at = min(line.at + 1, line.versions.size - 1)
          continue
        }
        3 if title == "Sketchbook" => tab.click("Surprise me")
        4 if tab.is_enabled("Start over") => tab.click("Start over")
        5 => tab.press_in("Pin A", "up")
        else => tab.type("Turn", "{5 * rng.below(30)}")
      }

      if laid_out(tab) != line.versions[line.at] {
        line.versions = line.versions[..line.at + 1] + [laid_out(tab)]
        line.at += 1
      }
    }
  }

  expect timelines.size == places.size
}

test "the last 100 steps can all be undone and redone, with a reload between" {
  set_time_limit(12m)
  tab = open_tab("/")
  tab.click("Tracing paper")
  for _ in 0..80 { tab.press_in("Pin A", "up") }
  for _ in 0..25 { tab.press("right") }
  for (button, place) in [("Undo", "translate(70 830)"), ("Redo", "translate(320 80)")] {
    tab.reload()
    tab.click("Tracing paper")
    for _ in 0..100 {
      expect tab.is_enabled(button)
      tab.click(button)
    }

    expect tab.is_disabled(button) and pin_place(tab, "A") == place
  }
}

test "a change that's cut off by a reload can be undone" {
  tab = open_tab("/")
  tab.focus("Pin A")
  tab.key_down("up")
  tab.key_repeat("up")
  tab.reload()
  expect pin_place(tab, "A") == "translate(70 860)"
  tab.click("Undo")
  expect pin_place(tab, "A") == "translate(70 880)" and tab.is_disabled("Undo")
}

test "a change in another tab splits a gesture, and each part can be undone" {
  (first, second) = (open_tab("/"), open_tab("/"))
  first.focus("Pin A")
  first.key_down("up")
  second.type("Turn", "35")
  first.key_repeat("up")
  first.key_up("up")
  for (down, turn) in [(870, "35° clockwise"), (870, "no turn"), (880, "no turn")] {
    second.click("Undo")
    expect pin_place(first, "A") == "translate(70 {down})" and turns(first)[0] == turn
  }
}

test "work that a tab never heard of can be brought back after that tab changes the cards" {
  other = open_tab("/", browser: "other")
  other.type("Turn", "35")
  tab = open_tab("/")
  tab.store(:local, "flea-progress", other.stored(:local, "flea-progress"), is_heard: false)
  tab.click("Add a card")
  tab.click("Undo")
  expect laid_out(tab) == laid_out(other)
}

test "Undo and Redo go on working while nothing can be saved" {
  tab = open_tab("/")
  tab.type("Turn", "10")
  tab.set_storage_full(true)
  for turn in ["20", "30"] { tab.type("Turn", turn) }
  for (button, turn) in [("Undo", 20), ("Undo", 10), ("Redo", 20)] {
    tab.click(button)
    expect turns(tab)[0] == "{turn}° clockwise"
  }
}

test "saved steps that can't be read are forgotten, and new ones work" {
  damaged = `{"decks":{"triangle":"00"},"histories":{"triangle":{"past":["zz"],"start":"00"}}}`
  tab = open_with_save(damaged)
  dealt = laid_out(tab)
  tab.type("Turn", "35")
  tab.click("Undo")
  expect laid_out(tab) == dealt and tab.is_disabled("Undo")
}

fn sealed(tab: BrowserTab) -> List<Text> { tab.texts(css("[role=tab]:has(.seal) .name")) }

fn all_saved(tab: BrowserTab) -> List<(Text, Text?)> {
  tab.stored_keys(:local).map(key => (key, tab.stored(:local, key)))
}

fn deliver(saves: [(Text, Text?)], tab: BrowserTab) {
  for (key, text) in saves { tab.store(:local, key, text) }
}

type Gesture = pin | slider | arrow

// Takes a gesture on card A a little further. It begins at stage 0, and ends at stage 3.
fn go_on(tab: BrowserTab, gesture: Gesture, stage: Int) {
  match gesture {
    :pin => tab.point_at(sheet(), 500.0 + 50.0 * F64(stage), 60.0)
    :slider => tab.point_at("Turn", 20.0 + 30.0 * F64(stage), 10.0)
    :arrow => if stage == 0 { tab.focus("Pin A") } else { tab.key_repeat("down") }
  }

  if stage == 0 {
    if gesture == :arrow { tab.key_down("down") } else { tab.pointer_down() }
  }

  if stage == 3 {
    if gesture == :arrow { tab.key_up("down") } else { tab.pointer_up() }
  }
}

// Storage has no lock, so two windows can each save before they've heard from the other, and then
// the later text wins. Here they're in separate browsers, and the test carries their saves across.
test "a match and a gesture in another window are both kept whole, whichever is saved last" {
  set_time_limit(3m)
  (gesture, is_match_last) = (each(Gesture.all), each(false, true))
  (hopper, dragger) = (open_tab("/", browser: "hopper"), open_tab("/", browser: "dragger"))
  mend_triangle(hopper)
  deliver(all_saved(hopper), dragger)
  open_leaf(dragger, "Sketchbook")
  sketched = laid_out(dragger)
  for stage in 0..2 { go_on(dragger, gesture, stage) }
  agreed = all_saved(dragger)
  deliver(agreed, hopper)

  hopper.click("Skip to the end")
  go_on(dragger, gesture, 2)
  order = if is_match_last { [dragger, hopper] } else { [hopper, dragger] }
  saves = order.flat_map(tab => all_saved(tab).filter(it => not agreed.has(it)))
  expect saves.size >= 2
  for tab in order { deliver(saves, tab) }
  go_on(dragger, gesture, 3)
  deliver(all_saved(dragger), hopper)

  expect hopper.is_visible("A match!") and laid_out(dragger) != sketched
  for tab in order {
    expect sealed(tab) == ["Triangle"]
    tab.reload()
    expect sealed(tab) == ["Triangle"]
  }

  dragger.click("Undo")
  expect laid_out(dragger) == sketched and dragger.is_disabled("Undo")
}

// The Triangle was matched. Then the Sketchbook's card A was turned, and its pin was moved down.
const saved_with_its_seals = """
  \{"open":"sketchbook","decks":\{
  "triangle":"{triangle_code}",
  "sketchbook":"000c0001f4009600d7010c00034e02bc00b4020c00009a02bc00b403020001f401f400c8"},
  "histories":\{"triangle":\{"past":[],
  "start":"0008000046037000b401080003a2037000b40208000320012c00b4","future":[]},"sketchbook":\{
  "past":["000c0001f4006400b4010c00034e02bc00b4020c00009a02bc00b403020001f401f400c8"],
  "start":"000c0001f4006400d7010c00034e02bc00b4020c00009a02bc00b403020001f401f400c8","future":[]}},
  "matched":["triangle"]}
  """

test "a save that has its seals beside its cards keeps them, and its cards and its steps" {
  fresh = open_tab("/", browser: "fresh")
  open_leaf(fresh, "Sketchbook")
  tab = open_with_save(saved_with_its_seals)
  expect sealed(tab) == ["Triangle"]
  expect pin_place(tab, "A") == "translate(500 150)" and turns(tab)[0] == "35° clockwise"
  for _ in 0..2 { tab.click("Undo") }
  expect laid_out(tab) == laid_out(fresh) and tab.is_disabled("Undo")

  open_leaf(tab, "Snowflake")
  tab.type("Part of the way", "11")
  for button in ["Same hop for all", "Add a card", "Skip to the end"] { tab.click(button) }
  tab.reload()
  expect sealed(tab) == ["Triangle", "Snowflake"]
}
