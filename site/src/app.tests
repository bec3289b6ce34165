// The page as a whole: its layout, and whether random use can break it.
import test_tabs { BoundingBox, BrowserTab, css, open_tab }
import ./helpers { counts_shown, hops_shown, is_inside, open_leaf }
import ./rules/fixtures { triangle_code }

with test_tabs

test "the page fits a phone, and the sheet stays put when the verdict comes" {
  tab = open_tab("/")
  tab.resize(360, 740)
  open_leaf(tab, "Snowflake")
  gap = tab.bounding_box(css(".sheet")).y - tab.bounding_box(css("h1")).y
  tab.click("Skip to the end")
  expect tab.is_visible("Not yet") and not tab.overflows_horizontally(css("html"))
  expect (tab.bounding_box(css(".sheet")).y - tab.bounding_box(css("h1")).y).is_near(gap, 0.1)
}

// Opens a dare, which makes the shelf its longest, and lays out seven cards.
fn open_crowded(width: Int, height: Int) -> BrowserTab {
  tab = open_tab("/?dare={triangle_code}")
  tab.resize(width, height)
  for _ in 0..4 { tab.click("Add a card") }
  expect tab.count(css(".stamp")) == 11 and tab.count(css(".face")) == 7
  tab
}

test "at 1280 by 800, the shelf, the sheet, the hop buttons and the card's controls are all in view" {
  tab = open_crowded(1280, 800)
  tab.type("Turn", "-135")
  window = BoundingBox { x: 0.0, y: 0.0, width: 1280.0, height: 800.0 }
  for part in [
    "h1", ".stamp", ".sheet", ".controls", ".picks", ".tally", ".face", ".editor", ".revisions",
    ".tracing",
  ] {
    expect tab.bounding_boxes(css(part)).all(box => is_inside(box, window))
  }
}

test "at 390 wide, every plate and the card's controls fit, and nothing scrolls sideways" {
  tab = open_crowded(390, 800)
  expect not tab.overflows_horizontally(css("html"))
  for box in tab.bounding_boxes(
    css(".stamp, .name, .picks > *, .face, .editor :is(input, button)")
  ) {
    expect 0.0 <= box.x and box.x + box.width <= 390.0
  }

  names = tab.bounding_boxes(css(".name"))
  for at, name in names { expect not names[..at].any(other => other.overlaps(name)) }
}

test "no run of clicks and keys breaks the page or its tally" {
  set_time_limit(3m)
  tab = open_tab("/")
  tab.set_frame_rate(4)
  for _ in 0..30 {
    tab.run_random_steps(4)
    if tab.count(css(".tally b")) > 0 { expect counts_shown(tab).sum() == hops_shown(tab) }
  }
}
