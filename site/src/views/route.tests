import test_tabs { BrowserTab, css, open_tab }

with test_tabs

fn number_at(tab: BrowserTab, selector: Str, name: Str) -> F64 {
  tab.attribute(css(selector), name)?.to_float() else panic("{selector} has no {name}")
}

// Where the footprint that's being looked into is.
fn footprint_shown(tab: BrowserTab) -> (F64, F64) {
  (number_at(tab, ".route .end", "cx"), number_at(tab, ".route .end", "cy"))
}

// Nearly all of these cards' footprints are off the sheet.
fn run_wild(tab: BrowserTab) {
  tab.type("Part of the way", "0")
  tab.type("Turn", "120")
  tab.click("Same hop for all")
  tab.click("Skip to the end")
}

test "every stray names four cards, and has an arrow and a note just when it's off the sheet" {
  set_time_limit(2m)
  tab = open_tab("/")
  tab.resize(each(1280, 390), 800)
  run_wild(tab)
  var seen = Set<Bool>()
  for _ in 0..20 {
    tab.click("Next stray")
    (x, y) = footprint_shown(tab)
    is_off = min(x, y) < 0.0 or max(x, y) > 1000.0
    seen.add(is_off)
    expect tab.count(css(".trail li")) == 4 and tab.has_text(css(".subject"), "a stray")
    expect tab.count(css(".route .arrow")) == if is_off { 1 } else { 0 }
    expect tab.has_text(css(".inspection"), "off the sheet") == is_off
  }

  expect seen.size == 2
}
