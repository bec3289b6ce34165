import test_tabs { css, open_tab, wait }
import ./helpers { counts_shown, hops_shown, open_leaf, tally_shown }

with test_tabs

test "the flea starts slowly, speeds up and stops at 40,000, and the tally always adds up" {
  tab = open_tab("/")
  tab.set_frame_rate(20)
  tab.click("Let it hop")
  wait(2s)
  expect 1 <= hops_shown(tab) <= 3
  for _ in 0..8 {
    wait(2s)
    expect tally_shown(tab).sum() == hops_shown(tab)
  }

  expect hops_shown(tab) == 40_000 and tab.is_visible("Hop again")
}

test "a pause holds the flea, and it carries on from there" {
  tab = open_tab("/")
  tab.click("Let it hop")
  wait(3s)
  tab.click("Pause")
  paused_at = hops_shown(tab)
  wait(2s)
  expect hops_shown(tab) == paused_at
  tab.click("Carry on")
  wait(1s)
  expect paused_at < hops_shown(tab) <= paused_at + 3
}

test "One hop makes one hop for each press, however quickly they come" {
  tab = open_tab("/")
  tab.click("One hop")
  wait(2s)
  expect tab.texts(css(".tally b")) == ["1 hop"]
  for _ in 0..3 { tab.click("One hop") }
  wait(2s)
  expect tab.texts(css(".tally b")) == ["4 hops"]
}

test "hopping again starts from nothing" {
  tab = open_tab("/")
  tab.click("Skip to the end")
  expect hops_shown(tab) == 40_000 and tab.is_disabled("One hop")
  tab.click("Hop again")
  expect tally_shown(tab) == [0, 0, 0]
}

test "the page fits a phone, and the sheet stays put when the verdict comes" {
  tab = open_tab("/")
  tab.resize(360, 740)
  open_leaf(tab, "Snowflake")
  gap = tab.bounding_box(css(".sheet")).y - tab.bounding_box(css("h1")).y
  tab.click("Skip to the end")
  expect tab.is_visible("Not yet") and not tab.overflows_horizontally(css("html"))
  expect (tab.bounding_box(css(".sheet")).y - tab.bounding_box(css("h1")).y).is_near(gap, 0.1)
}

test "no run of clicks and keys breaks the page or its tally" {
  set_time_limit(3m)
  tab = open_tab("/")
  tab.set_frame_rate(4)
  for _ in 0..30 {
    tab.run_random_steps(4)
    if tab.count(css(".tally b")) > 0 { expect counts_shown(tab).sum() == hops_shown(tab) }
  }
}
