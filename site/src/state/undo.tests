// Undo and Redo: what counts as a step, whose steps they are, and how long they last.
import random
import test_tabs { BrowserTab, css, open_tab }
import ../helpers { cards_shown, counts_shown, laid_out, open_leaf, pin_place, sheet, turns }

with test_tabs

test "a whole drag is one step to undo, and the next drag is another" {
  tab = open_tab("/")
  for (from, to) in [(800.0, 700.0), (700.0, 600.0)] {
    tab.point_at(sheet(), from, 260.0)
    tab.pointer_down()
    tab.point_at(sheet(), 750.0, 400.0)
    tab.point_at(sheet(), to, 260.0)
    tab.pointer_up()
  }

  tab.click("Undo")
  expect pin_place(tab, "C") == "translate(700 300)"
  tab.press("ctrl+z")
  expect pin_place(tab, "C") == "translate(800 300)" and tab.is_disabled("Undo")
  tab.press("ctrl+shift+z")
  expect pin_place(tab, "C") == "translate(700 300)"
}

test "a pin that's dragged away and back leaves Undo and Redo as they were" {
  tab = open_tab("/")
  tab.type("Turn", "35")
  tab.click("Undo")
  tab.point_at(sheet(), 70.0, 840.0)
  tab.pointer_down()
  tab.point_at(sheet(), 500.0, 460.0)
  expect pin_place(tab, "A") == "translate(500 500)"
  tab.point_at(sheet(), 70.0, 840.0)
  tab.pointer_up()
  expect tab.is_disabled("Undo") and tab.is_enabled("Redo")
  tab.click("Redo")
  expect cards_shown(tab)[0] == "Card A: 1/2 of the way, 35° clockwise"
}

type Handle = pin | stride | turn | width

// Drags one of card A's handles by way of these pixels to the right of where it is, and lets go.
fn drag(tab: BrowserTab, handle: Handle, path: [F64]) {
  target = match handle {
    :pin => css(".sheet")
    :stride => "Part of the way"
    :turn => "Turn"
    :width => "Width"
  }

  box = tab.bounding_box(target)

  // Width starts at its right end, so it's dragged to the left.
  (x, y) = match handle {
    :pin => (0.07 * box.width, 0.84 * box.height)
    :stride => (8.0 / 14.0 * box.width, box.height / 2.0)
    :turn => (box.width / 2.0, box.height / 2.0)
    :width => (box.width - 8.0, box.height / 2.0)
  }

  before = laid_out(tab)
  tab.point_at(target, x, y)
  tab.pointer_down()
  for right in path {
    tab.point_at(target, if handle == :width { x - right } else { x + right }, y)
    expect (laid_out(tab) == before) == (right == 0.0)

    // A key that's let go in mid-drag doesn't end the drag.
    tab.key_down("shift")
    tab.key_up("shift")
  }

  tab.pointer_up()
}

// The cards after each press of a button, until it's disabled.
fn walk(tab: BrowserTab, button: Str) -> List<List<Text>> {
  var seen = List<List<Text>>()
  while tab.is_enabled(button) {
    tab.click(button)
    seen.push(laid_out(tab))
  }

  seen
}

test "whatever is dragged, it's one step if the cards end up changed, and otherwise none" {
  set_time_limit(2m)
  (handle, last) = (each(Handle.all), each(0.0, 60.0))
  tab = open_tab("/")
  var versions: List<List<Text>> = [laid_out(tab)]
  for ban in ["B may follow A", "C may follow A"] {
    tab.click(ban)
    versions.push(laid_out(tab))
  }

  tab.click("Undo")
  drag(tab, handle, [90.0, 0.0, 40.0, last])
  if last != 0.0 { versions[2] = laid_out(tab) }
  expect walk(tab, "Redo") == if last == 0.0 { versions[2..] } else { [] }
  expect walk(tab, "Undo") == versions[..2].reversed()
  expect walk(tab, "Redo") == versions[1..]
}

test "an arrow that's let go after the focus has left its pin is a step of its own" {
  tab = open_tab("/")
  tab.focus("Pin A")
  tab.key_down("up")
  tab.focus("One hop")
  tab.key_up("up")
  tab.type("Turn", "35")
  tab.click("Undo")
  expect pin_place(tab, "A") == "translate(70 870)"
  expect cards_shown(tab)[0] == "Card A: 1/2 of the way, no turn"
}

test "starting over can be undone, which sweeps the dust and is saved" {
  tab = open_tab("/")
  dealt = cards_shown(tab)
  tab.type("Turn", "90")
  tab.type("Part of the way", "3")
  tab.click("Start over")
  expect cards_shown(tab) == dealt and tab.is_disabled("Start over")

  tab.click("Skip to the end")
  tab.click("Undo")
  expect cards_shown(tab)[0] == "Card A: 1/4 of the way, 90° clockwise" and counts_shown(tab) == []
  tab.click("Undo")
  tab.reload()
  expect cards_shown(tab)[0] == "Card A: 1/2 of the way, 90° clockwise"
}

test "undo never brings one plate's cards to another" {
  tab = open_tab("/")
  tab.click("Remove")
  open_leaf(tab, "Lace")
  tab.press("ctrl+z")
  expect cards_shown(tab).size == 4 and tab.is_disabled("Undo")
}

test "a sketch outlasts Surprise me, a look at another plate and a reload" {
  tab = open_tab("/")
  open_leaf(tab, "Sketchbook")
  tab.type("Turn", "35")
  sketched = laid_out(tab)
  tab.click("Surprise me")
  surprise = laid_out(tab)
  open_leaf(tab, "Fern")
  expect tab.is_disabled("Undo")

  tab.reload()
  open_leaf(tab, "Sketchbook")
  expect tab.is_enabled("Undo")
  tab.click("Undo")
  expect laid_out(tab) == sketched and cards_shown(tab).size == 4
  expect turns(tab)[0] == "35° clockwise"
  tab.click("Undo")
  expect turns(tab)[0] == "no turn" and tab.is_disabled("Undo")

  tab.reload()
  for _ in 0..2 { tab.click("Redo") }
  expect laid_out(tab) == surprise and tab.is_disabled("Redo")
}

// All the cards that a leaf has had, oldest first, and which of them are on show.
data Timeline { versions: List<List<Text>>, at: Int = 0 }

// Two plates, the Sketchbook and two dares, each with the address that puts it on the shelf.
const places: List<(Text, Text)> = [
  ("Triangle", "/"),
  ("Dragon", "/"),
  ("Sketchbook", "/"),
  ("Dare", "/?dare=0008000046037000b401080003a2037000b4"),
  ("Dare", "/?dare=0008000046037000b401080001f4008700b4"),
]

test "each leaf's steps go through just its own cards, across tabs, plates and reloads" {
  set_time_limit(12m)
  var rng = random.new(each(1..=2))
  var timelines = Map<Int, Timeline>()
  tabs = [open_tab("/"), open_tab("/")]
  for _ in 0..20 {
    (tab, place) = (tabs[rng.below(2)], rng.below(places.size))
    (title, address) = places[place]
    if title == "Dare" or rng.below(3) == 0 { tab.visit(address) }
    open_leaf(tab, title)
    edit line = timelines.get_or_insert(place, Timeline { versions: [laid_out(tab)] })
    for _ in 0..6 {
      expect laid_out(tab) == line.versions[line.at]
      expect tab.is_enabled("Undo") == (line.at > 0)
      expect tab.is_enabled("Redo") == (line.at < line.versions.size - 1)
      match rng.below(8) {
        0 | 1 => {
          tab.press("ctrl+z")
          line.at = max(line.at - 1, 0)
          continue
        }
        2 => {
          tab.press("ctrl+shift+z")
          line.at = min(line.at + 1, line.versions.size - 1)
          continue
        }
        3 if title == "Sketchbook" => tab.click("Surprise me")
        4 if tab.is_enabled("Start over") => tab.click("Start over")
        5 => tab.press_in("Pin A", "up")
        else => tab.type("Turn", "{5 * rng.below(30)}")
      }

      if laid_out(tab) != line.versions[line.at] {
        line.versions = line.versions[..line.at + 1] + [laid_out(tab)]
        line.at += 1
      }
    }
  }

  expect timelines.size == places.size
}

test "the last 100 steps can all be undone and redone, with a reload between" {
  set_time_limit(12m)
  tab = open_tab("/")
  tab.click("Tracing paper")
  for _ in 0..80 { tab.press_in("Pin A", "up") }
  for _ in 0..25 { tab.press("right") }
  for (button, place) in [("Undo", "translate(70 830)"), ("Redo", "translate(320 80)")] {
    tab.reload()
    tab.click("Tracing paper")
    for _ in 0..100 {
      expect tab.is_enabled(button)
      tab.click(button)
    }

    expect tab.is_disabled(button) and pin_place(tab, "A") == place
  }
}

test "a change that's cut off by a reload can be undone" {
  tab = open_tab("/")
  tab.focus("Pin A")
  tab.key_down("up")
  tab.key_repeat("up")
  tab.reload()
  expect pin_place(tab, "A") == "translate(70 860)"
  tab.click("Undo")
  expect pin_place(tab, "A") == "translate(70 880)" and tab.is_disabled("Undo")
}
