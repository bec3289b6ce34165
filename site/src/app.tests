import test_tabs { BoundingBox, BrowserTab, css, open_tab }
import ./helpers { counts_shown, hops_shown, is_inside, laid_out, open_leaf, open_phone }
import ./rules/fixtures { triangle_code }

with test_tabs

test "the page fits a phone, and the sheet stays put when the verdict comes" {
  tab = open_tab("/")
  tab.resize(360, 740)
  open_leaf(tab, "Snowflake")
  gap = tab.bounding_box(css(".sheet")).y - tab.bounding_box(css("h1")).y
  tab.click("Skip to the end")
  expect tab.is_visible("Not yet") and not tab.overflows_horizontally(css("html"))
  expect (tab.bounding_box(css(".sheet")).y - tab.bounding_box(css("h1")).y).is_near(gap, 0.1)
}

// Opens a dare, which makes the shelf its longest, and lays out seven cards.
fn open_crowded(width: Int, height: Int) -> BrowserTab {
  tab = open_tab("/?dare={triangle_code}")
  tab.resize(width, height)
  for _ in 0..4 { tab.click("Add a card") }
  expect tab.count(css(".stamp")) == 11 and tab.count(css(".face")) == 7
  tab
}

test "at 1280 by 800, the shelf, the sheet, the hop buttons and the card's controls are all in view" {
  tab = open_crowded(1280, 800)
  tab.type("Turn", "-135")
  window = BoundingBox { x: 0.0, y: 0.0, width: 1280.0, height: 800.0 }
  for part in [
    "h1", ".stamp", ".sheet", ".controls", ".picks", ".tally", ".face", ".editor", ".revisions",
    ".tracing",
  ] {
    expect tab.bounding_boxes(css(part)).all(box => is_inside(box, window))
  }
}

test "at 390 wide, every plate and the card's controls fit, and nothing scrolls sideways" {
  tab = open_crowded(390, 800)
  expect not tab.overflows_horizontally(css("html"))
  for box in tab.bounding_boxes(
    css(".stamp, .name, .picks > *, .face, .editor :is(input, button)")
  ) {
    expect 0.0 <= box.x and box.x + box.width <= 390.0
  }

  names = tab.bounding_boxes(css(".name"))
  for at, name in names { expect not names[..at].any(other => other.overlaps(name)) }
}

// All that the page shows and has saved. `screen` has each slider's value, too.
fn everything(tab: BrowserTab) -> List<Text> {
  [tab.screen()]
    + laid_out(tab)
    + tab.stored_keys(:local).filter_map(key => tab.stored(:local, key))
}

// A hooked swipe slips sideways before it sets off, and a slanting one goes nearly as far across as
// down. A straight one is short, so that it stays in the window from the first and last controls.
type Swipe = straight | hooked | slanting

table path_of(swipe: Swipe) -> List<(F64, F64)> {
  :straight => [(0.0, 32.0)]
  :hooked   => [(12.0, 0.0), (12.0, 100.0)]
  :slanting => [(96.0, 100.0)]
}

test "whatever a scroll starts on, it changes nothing but which part of the page is seen" {
  set_time_limit(10m)
  swipe = each(Swipe.all)
  tab = open_phone()
  for turn in ["10", "20"] { tab.type("Turn", turn) }
  for button in ["Undo", "Skip to the end", "Next stray"] { tab.click(button) }
  before = everything(tab)

  // The window is just short of the page, so that it scrolls and yet every control is in reach.
  page = css(".page")
  tab.resize(390, tab.bounding_box(page).height.to_int_clamped() - 20)
  whole = tab.bounding_box(page)
  starts = if swipe == :straight { "button, input, summary, .paper" } else { "input" }
  for box in tab.bounding_boxes(css("{starts}, .sheet")) {
    (x, y) = (box.x - whole.x + box.width / 5.0, box.y - whole.y + box.height / 2.0)
    tab.finger_down(page, x, y)
    top = tab.bounding_box(page).y

    // The finger goes whichever way the page has room to.
    way = if top > -10.0 { -1.0 } else { 1.0 }
    for (right, along) in path_of(swipe) { tab.finger_move(page, x + right, y + way * along) }
    tab.finger_up()
    expect everything(tab) == before and tab.bounding_box(page).y != top
  }
}

test "no run of clicks and keys breaks the page or its tally" {
  set_time_limit(3m)
  tab = open_tab("/")
  tab.set_frame_rate(4)
  for _ in 0..30 {
    tab.run_random_steps(4)
    if tab.count(css(".tally b")) > 0 { expect counts_shown(tab).sum() == hops_shown(tab) }
  }
}
