// A scroll changes nothing but which part of the page is seen. test/flick.py stops a gliding page.
import test_tabs { BrowserTab, css, wait }
import ../helpers {
  cards_shown, counts_shown, findings, hops_shown, laid_out, open_leaf, open_phone, sheet,
}

with test_tabs

// Swipes 180 pixels straight up from a point of an element, and checks that the page scrolls.
fn swipe_up(tab: BrowserTab, target: Str, x: F64, y: F64) {
  tab.finger_down(target, x, y)
  top = tab.bounding_box(css("h1")).y
  tab.finger_move(target, x, y - 180.0)
  tab.finger_up()
  expect tab.bounding_box(css("h1")).y < top
}

test "a swipe that starts on a slider leaves the card, the run and the report" {
  set_time_limit(2m)
  slider = each("Part of the way", "Turn", "Width")
  tab = open_phone()
  tab.click("Skip to the end")
  box = tab.bounding_box(slider)
  swipe_up(tab, slider, box.width / 5.0, box.height / 2.0)
  expect cards_shown(tab)[0] == "Card A: 1/2 of the way, no turn"
  expect counts_shown(tab).sum() == 40_000 and tab.is_visible("Not yet") and tab.is_disabled("Undo")

  tab.click("Hop again")
  wait(2s)
  hops = hops_shown(tab)
  swipe_up(tab, slider, box.width / 5.0, box.height / 2.0)
  wait(2s)
  expect tab.is_visible("Pause") and hops_shown(tab) > hops > 0
}

fn tap_sheet(tab: BrowserTab, x: F64, y: F64) {
  tab.finger_down(sheet(), x, y)
  tab.finger_up()
}

// This takes a place on the sheet, as a tap does, though a swipe is measured in pixels.
fn swipe_sheet(tab: BrowserTab, x: F64, y: F64) {
  scale = tab.bounding_box(css(".sheet")).width / 1000.0
  swipe_up(tab, css(".sheet"), x * scale, y * scale)
}

test "a footprint that's been chosen stays chosen through a swipe from the sheet" {
  set_time_limit(2m)
  tab = open_phone()
  open_leaf(tab, "Lace")
  tab.click("Skip to the end")
  tap_sheet(tab, 100.0, 100.0)
  tapped = findings(tab)
  expect tab.has_text(css(".subject"), "a stray")
  expect tab.texts(css(".trail li")) == ["A", "A", "A", "A"]
  swipe_sheet(tab, 300.0, 800.0)
  expect findings(tab) == tapped

  tab.tap("Next stray")
  next = findings(tab)
  swipe_sheet(tab, 990.0, 500.0)
  expect findings(tab) == next and next != tapped
  tap_sheet(tab, 990.0, 500.0)
  expect findings(tab) == ["Point at a footprint to see the last cards that put it there."]
}

// All that the page shows and has saved. `screen` has each slider's value, too.
fn everything(tab: BrowserTab) -> List<Text> {
  [tab.screen()]
    + laid_out(tab)
    + tab.stored_keys(:local).filter_map(key => tab.stored(:local, key))
}

// A hooked swipe slips sideways before it sets off, and a slanting one goes nearly as far across as
// down. A straight one is short, so that it stays in the window from the first and last controls.
type Swipe = straight | hooked | slanting

table path_of(swipe: Swipe) -> List<(F64, F64)> {
  :straight => [(0.0, 32.0)]
  :hooked   => [(12.0, 0.0), (12.0, 100.0)]
  :slanting => [(96.0, 100.0)]
}

test "whatever a scroll starts on, it changes nothing but which part of the page is seen" {
  set_time_limit(10m)
  swipe = each(Swipe.all)
  tab = open_phone()
  for turn in ["10", "20"] { tab.type("Turn", turn) }
  for button in ["Undo", "Skip to the end", "Next stray"] { tab.click(button) }
  before = everything(tab)

  // The window is just short of the page, so that it scrolls and yet every control is in reach.
  page = css(".page")
  tab.resize(390, tab.bounding_box(page).height.to_int_clamped() - 20)
  whole = tab.bounding_box(page)
  starts = if swipe == :straight { "button, input, summary, .paper" } else { "input" }
  for box in tab.bounding_boxes(css("{starts}, .sheet")) {
    (x, y) = (box.x - whole.x + box.width / 5.0, box.y - whole.y + box.height / 2.0)
    tab.finger_down(page, x, y)
    top = tab.bounding_box(page).y

    // The finger goes whichever way the page has room to.
    way = if top > -10.0 { -1.0 } else { 1.0 }
    for (right, down) in path_of(swipe) { tab.finger_move(page, x + right, y + way * down) }
    tab.finger_up()
    expect everything(tab) == before and tab.bounding_box(page).y != top
  }
}
