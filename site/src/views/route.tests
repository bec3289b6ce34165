import test_tabs { BrowserTab, css, open_tab }
import ../helpers { flea_place, open_leaf, sheet, transform_of }

with test_tabs

fn number_at(tab: BrowserTab, selector: Str, name: Str) -> F64 {
  tab.attribute(css(selector), name)?.to_float() else panic("{selector} has no {name}")
}

// Where the footprint that's being looked into is.
fn footprint_shown(tab: BrowserTab) -> (F64, F64) {
  (number_at(tab, ".route .end", "cx"), number_at(tab, ".route .end", "cy"))
}

// Nearly all of these cards' footprints are off the sheet.
fn run_wild(tab: BrowserTab) {
  tab.type("Part of the way", "0")
  tab.type("Turn", "120")
  tab.click("Same hop for all")
  tab.click("Skip to the end")
}

test "every stray names four cards, and has an arrow and a note just when it's off the sheet" {
  set_time_limit(2m)
  tab = open_tab("/")
  tab.resize(each(1280, 390), 800)
  run_wild(tab)
  var seen = Set<Bool>()
  for _ in 0..20 {
    tab.click("Next stray")
    (x, y) = footprint_shown(tab)
    is_off = min(x, y) < 0.0 or max(x, y) > 1000.0
    seen.add(is_off)
    expect tab.count(css(".trail li")) == 4 and tab.has_text(css(".subject"), "a stray")
    expect tab.count(css(".route .arrow")) == if is_off { 1 } else { 0 }
    expect tab.has_text(css(".inspection"), "off the sheet") == is_off
  }

  expect seen.size == 2
}

test "on every side, the arrow is just inside the nearest edge and points at the footprint" {
  set_time_limit(2m)
  tab = open_tab("/")
  run_wild(tab)
  var sides = Set<(Bool, Bool, Bool, Bool)>()
  for _ in 0..80 {
    tab.click("Next stray")
    (x, y) = footprint_shown(tab)
    if 0.0 <= min(x, y) and max(x, y) <= 1000.0 { continue }
    sides.add((x < 0.0, x > 1000.0, y < 0.0, y > 1000.0))
    expect tab.count(css(".arrow")) == 1
    [across, down, degrees] = transform_of(tab, ".arrow") else panic("it has a place and a turn")
    expect 25.0 <= min(across, down) and max(across, down) <= 975.0
    expect (across - x.clamp(0.0, 1000.0)).abs() <= 40.0
    expect (down - y.clamp(0.0, 1000.0)).abs() <= 40.0

    far = (x - across).hypot(y - down)
    expect (across + far * degrees.to_radians().cos()).is_near(x, 1.0)
    expect (down + far * degrees.to_radians().sin()).is_near(y, 1.0)
  }

  // That's beyond the four edges and the four corners.
  expect sides.size == 8
}

test "a sketch's footprint that's just off the sheet is said to be so too" {
  set_time_limit(2m)
  tab = open_tab("/")
  open_leaf(tab, "Sketchbook")
  run_wild(tab)
  var seen = Set<Bool>()
  for down in 300..700 by 25 {
    tab.point_at(sheet(), 2.0, F64(down))
    if tab.count(css(".route")) == 0 { continue }
    is_off = footprint_shown(tab).0 < 0.0
    seen.add(is_off)
    expect tab.has_text(css(".inspection"), "off the sheet") == is_off
    expect tab.is_visible(css(".arrow")) == is_off
  }

  expect seen.size == 2
}

test "wherever a run ends, the flea isn't left sitting beyond the sheet" {
  set_time_limit(2m)
  tab = open_tab("/")
  run_wild(tab)
  var times_seen = 0
  for _ in 0..8 {
    if tab.is_visible(css(".flea")) {
      expect transform_of(tab, ".flea").all(it => 0.0 <= it <= 1000.0)
      times_seen += 1
    }

    for button in ["Hop again", "Skip to the end"] { tab.click(button) }
  }

  expect 0 < times_seen < 8
}

// An <svg> is painted in order, so what comes last is on top.
fn expect_marks_on_top(tab: BrowserTab) {
  expect tab.count(css(".route-lines .leg")) == 4 and tab.count(css(".route :is(.leg, .stop)")) == 0
  expect tab.count(css(".route-lines ~ .flea ~ .route:last-child :is(text, .end)")) == 5
  expect tab.texts(css(".route text")) == tab.texts(css(".trail li"))

  // No mark covers another. They're all round, so this goes by their middles and their widths.
  marks = tab.bounding_boxes(css(".route :is(.end, .label)"))
  for at, mark in marks {
    for other in marks[..at] {
      right = mark.x + mark.width / 2.0 - other.x - other.width / 2.0
      down = mark.y + mark.height / 2.0 - other.y - other.height / 2.0
      expect right.hypot(down) >= (mark.width + other.width) / 2.0
    }
  }
}

test "on the Coast, where a trail's hops lie along one line, its letters and its ring are on top" {
  set_time_limit(2m)
  tab = open_tab("/")
  open_leaf(tab, "Coast")
  tab.click("Skip to the end")
  for _ in 0..10 {
    tab.click("Next stray")
    expect_marks_on_top(tab)
  }

  (x, y) = flea_place(tab)
  tab.point_at(sheet(), x, y)
  (across, down) = footprint_shown(tab)
  expect (across - x).hypot(down - y) <= 6.0
  expect_marks_on_top(tab)
}
