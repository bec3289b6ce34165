import test_tabs { css, open_tab, wait }
import ../helpers {
  counts_shown, flea_place, hops_shown, offered, pin_place, tally, tally_shown, toggle_bans,
}
import ../rules/fixtures { triangle_code }

with test_tabs

test "the keys run the flea, but not past a dead end" {
  tab = open_tab("/")
  tab.press("o")
  wait(1s)
  expect hops_shown(tab) == 1
  tab.press("h")
  expect tab.is_visible("Pause")
  tab.press("s")
  expect hops_shown(tab) == 40_000

  toggle_bans(tab, "A", ["A", "B", "C"])
  for key in ["h", "o", "s", "a", "b"] { tab.press(key) }
  wait(2s)
  expect counts_shown(tab) == [] and tab.is_disabled("Let it hop")
}

test "keys that come before a hop has landed each make their own, and other keys make none" {
  tab = open_tab("/")
  var places = List<(F64, F64)>()
  for key in ["c", "c", "a"] {
    tab.press(key)
    places.push(flea_place(tab))
  }

  wait(1s)
  expect places + [flea_place(tab)]
    == [(440.0, 620.0), (620.0, 460.0), (710.0, 380.0), (390.0, 630.0)]
  for key in ["d", "ctrl+a", "alt+a", "meta+a"] { tab.press(key) }
  wait(1s)
  expect tally(tab) == "1 + 0 + 2 = 3 hops"
}

test "on a dare with seven cards, each key plays its own card" {
  tab = open_tab("/?dare={triangle_code}")
  for _ in 0..4 { tab.click("Add a card") }
  for at, key in ["a", "b", "c", "d", "e", "f", "g"] {
    for _ in 0..=at { tab.press(key) }
  }

  wait(1s)
  expect tab.is_visible("The Dare") and tally(tab) == "1 + 2 + 3 + 4 + 5 + 6 + 7 = 28 hops"
}

test "a slow flea runs on past the key of a card that's missing or forbidden" {
  tab = open_tab("/")
  for card in ["A", "B", "C"] { toggle_bans(tab, card, ["B"]) }
  tab.click("Let it hop")
  wait(2s)
  before = tally(tab)
  for key in ["b", "d"] { tab.press(key) }
  expect tally(tab) == before and tab.is_visible("Pause")
}

test "wherever the focus is, a card's key plays it and opens nothing" {
  tab = open_tab("/")

  // This takes the test to Chromium, where a button that's disabled loses the focus.
  expect not tab.overflows_horizontally(css("html"))
  toggle_bans(tab, "A", ["A"])
  tab.press_in("Play A", "enter")
  wait(1s)
  tab.press("c")
  for holder in [css(".cards [aria-selected=true]"), css(".shelf [aria-selected=true]"), "Turn"] {
    tab.press_in(holder, "c")
  }

  wait(1s)
  expect tally(tab) == "1 + 0 + 4 = 5 hops"
  expect tab.is_visible("Card A") and tab.is_visible("The Triangle")
}

test "whatever the flea is doing, H acts once while it's held, and again at the next press" {
  set_time_limit(2m)
  (keys, label) = each(("", "Pause"), ("h", "Carry on"), ("hh", "Pause"), ("s", "Pause"))
  tab = open_tab("/")
  for key in keys.chars { tab.press("{key}") }
  tab.key_down("h")
  for _ in 0..4 {
    expect tab.texts(css(".go")) == [label]
    tab.key_repeat("h")
  }

  tab.key_up("h")
  tab.press("h")
  expect tab.is_visible(if label == "Pause" { "Carry on" } else { "Pause" })
}

test "O and Undo go on repeating while they're held" {
  tab = open_tab("/")
  for _ in 0..3 { tab.press_in("Pin A", "up") }
  for key in ["ctrl", "z"] { tab.key_down(key) }
  tab.key_repeat("z")
  for key in ["z", "ctrl"] { tab.key_up(key) }
  expect pin_place(tab, "A") == "translate(70 870)"

  tab.key_down("o")
  tab.key_repeat("o")
  wait(1s)
  expect hops_shown(tab) == 2
}

test "a card's key repeats while it's held, unless the card forbids itself" {
  tab = open_tab("/")
  toggle_bans(tab, "B", ["B"])
  for key in ["a", "b"] {
    tab.key_down(key)
    for _ in 0..3 { tab.key_repeat(key) }
    tab.key_up(key)
  }

  wait(1s)
  expect tally(tab) == "4 + 1 + 0 = 5 hops"
}

test "a key that's held to the end stops at 40,000 hops, and the run is judged" {
  set_time_limit(2m)
  lets_last_land = each(false, true)
  tab = open_tab("/")
  tab.click("Let it hop")
  wait(10s)
  while hops_shown(tab) < 39_700 { wait(16ms) }
  tab.key_down("a")
  while hops_shown(tab) < 39_999 { tab.key_repeat("a") }

  // The last hop is A's, and is in the air.
  var counts = tally_shown(tab)
  counts[0] += 1
  if lets_last_land { wait(1s) }
  for key in ["b", "c"] { tab.press(key) }
  wait(1s)
  expect tally_shown(tab) == counts and counts.sum() == 40_000
  expect tab.is_visible("Not yet") and offered(tab) == []
}
