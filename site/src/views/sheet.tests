import random
import test_tabs { BrowserTab, css, open_tab }
import ../helpers { mend_triangle, open_leaf, open_phone, sheet, swipe_up }

with test_tabs

type Outcome = missed | matched | sketched

fn finish(tab: BrowserTab, outcome: Outcome) {
  match outcome {
    :missed => {}
    :matched => mend_triangle(tab)
    :sketched => open_leaf(tab, "Sketchbook")
  }

  tab.click("Skip to the end")
}

// What the report and the sheet say of the footprint that's being looked into.
fn findings(tab: BrowserTab) -> List<Text> { tab.texts(css(".subject, .trail li, .route text")) }

test "wherever the arrow keys go on the sheet, they find what a click there finds" {
  set_time_limit(2m)
  outcome = each(Outcome.all)
  tab = open_tab("/")
  finish(tab, outcome)
  tab.focus(if outcome == :sketched { "Pin D" } else { "Pin C" })
  tab.press("tab")

  var rng = random.new(Int(outcome)), x = 500, y = 500
  var found = List<(Int, Int, List<Text>)>()

  // This goes out of the hole in the triangle's middle, and round through the dust.
  for leg in 0..20 {
    (key, right, down) = [("left", -1, 0), ("down", 0, 1), ("right", 1, 0), ("up", 0, -1)][leg / 5]
    (shift, step) = if rng.below(3) > 0 { ("shift+", 50) } else { ("", 10) }
    tab.press("{shift}{key}")
    x += step * right
    y += step * down
    found.push((x, y, findings(tab)))
  }

  expect Set.of(found.map(it => it.2)).size >= 4
  for (across, down, by_keys) in found {
    tab.point_at(sheet(), F64(across), F64(down))
    tab.pointer_down()
    tab.pointer_up()
    expect findings(tab) == by_keys
  }
}

fn tap_sheet(tab: BrowserTab, x: F64, y: F64) {
  tab.finger_down(sheet(), x, y)
  tab.finger_up()
}

// This takes a place on the sheet, as a tap does, though a swipe is measured in pixels.
fn swipe_sheet(tab: BrowserTab, x: F64, y: F64) {
  scale = tab.bounding_box(css(".sheet")).width / 1000.0
  swipe_up(tab, css(".sheet"), x * scale, y * scale)
}

test "a footprint that's been chosen stays chosen through a swipe from the sheet" {
  set_time_limit(2m)
  tab = open_phone()
  open_leaf(tab, "Lace")
  tab.click("Skip to the end")
  tap_sheet(tab, 100.0, 100.0)
  tapped = findings(tab)
  expect tab.has_text(css(".subject"), "a stray")
  expect tab.texts(css(".trail li")) == ["A", "A", "A", "A"]
  swipe_sheet(tab, 300.0, 800.0)
  expect findings(tab) == tapped

  tab.tap("Next stray")
  next = findings(tab)
  swipe_sheet(tab, 990.0, 500.0)
  expect findings(tab) == next and next != tapped
  tap_sheet(tab, 990.0, 500.0)
  expect findings(tab) == ["Point at a footprint to see the last cards that put it there."]
}
