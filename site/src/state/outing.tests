// Running, pausing, stepping and picking. Their keys are tested in views/commands.tests.
import test_tabs { BrowserTab, css, open_tab, role, wait }
import ../helpers {
  counts_shown, flea_place, grow_spleenwort, has_ink, hops_shown, inks_near, laid_out,
  mend_triangle, offered, open_card, open_leaf, sheet, tally, tally_shown, toggle_bans,
  toggle_mirror,
}

with test_tabs

test "the flea starts slowly, speeds up and stops at 40,000, and the tally always adds up" {
  tab = open_tab("/")
  tab.set_frame_rate(20)
  tab.click("Let it hop")
  wait(2s)
  expect 1 <= hops_shown(tab) <= 3
  for _ in 0..8 {
    wait(2s)
    expect tally_shown(tab).sum() == hops_shown(tab)
  }

  expect hops_shown(tab) == 40_000 and tab.is_visible("Hop again")
}

test "a pause holds the flea, and it carries on from there" {
  tab = open_tab("/")
  tab.click("Let it hop")
  wait(3s)
  tab.click("Pause")
  paused_at = hops_shown(tab)
  wait(2s)
  expect hops_shown(tab) == paused_at
  tab.click("Carry on")
  wait(1s)
  expect paused_at < hops_shown(tab) <= paused_at + 3
}

test "One hop makes one hop for each press, however quickly they come" {
  tab = open_tab("/")
  tab.click("One hop")
  wait(2s)
  expect tab.texts(css(".tally b")) == ["1 hop"]
  for _ in 0..3 { tab.click("One hop") }
  wait(2s)
  expect tab.texts(css(".tally b")) == ["4 hops"]
}

test "hopping again starts from nothing" {
  tab = open_tab("/")
  tab.click("Skip to the end")
  expect hops_shown(tab) == 40_000 and tab.is_disabled("One hop")
  tab.click("Hop again")
  expect tally_shown(tab) == [0, 0, 0]
}

// A test's random numbers are always the same, and these are the tallies that the page gave before
// a card could be picked.
test "a run in which nothing is picked goes as it always did" {
  tab = open_tab("/")
  tab.click("B may follow A")
  for (key, wanted) in [
    ("o", "0 + 1 + 0 = 1 hop"),
    ("o", "1 + 1 + 0 = 2 hops"),
    ("h", "4 + 1 + 0 = 5 hops"),
    ("h", "4 + 1 + 0 = 5 hops"),
    ("o", "5 + 1 + 0 = 6 hops"),
    ("h", "7 + 3 + 3 = 13 hops"),
    ("s", "15,862 + 8,081 + 16,057 = 40,000 hops"),
    ("h", "0 + 1 + 1 = 2 hops"),
    ("s", "16,083 + 7,942 + 15,975 = 40,000 hops"),
  ] {
    tab.press(key)
    wait(2s)
    expect tally(tab) == wanted
  }
}

// Picks each card and lets its hop land. Returns the footprints.
fn play(tab: BrowserTab, letters: [Str]) -> List<(F64, F64)> {
  letters.map(letter => {
    tab.click("Play {letter}")
    wait(1s)
    flea_place(tab)
  })
}

test "each pick is one hop with that card, and isn't an edit" {
  tab = open_tab("/")
  before = laid_out(tab)
  expect tab.is_visible(role(:group, "Or pick its card:"))
  expect play(tab, ["A", "B", "C", "C"])
    == [(255.0, 750.0), (592.5, 815.0), (696.25, 557.5), (748.125, 428.75)]
  wait(5s)
  expect tally(tab) == "1 + 1 + 2 = 4 hops" and counts_shown(tab) == [1, 1, 2]
  expect tab.is_visible("Carry on") and tab.is_visible("Card A") and tab.is_disabled("Undo")
  expect laid_out(tab) == before
  expect has_ink(inks_near(tab, "#dust", 255.0, 750.0), :card_a)
  expect has_ink(inks_near(tab, "#dust", 592.5, 815.0), :card_b)
  expect has_ink(inks_near(tab, "#dust", 748.125, 428.75), :card_c)
}

test "a picked hop takes half a second, as One hop does" {
  tab = open_tab("/")
  tab.click(each("One hop", "Play B"))
  wait(450ms)
  expect hops_shown(tab) == 0
  wait(150ms)
  expect hops_shown(tab) == 1
}

test "a run that opens with picks goes on at random, is judged, and has them in its trails" {
  set_time_limit(2m)
  tab = open_tab("/")
  mend_triangle(tab)

  // C's hop is still in the air when the run skips to its end.
  _ = play(tab, ["A", "B"])
  for button in ["Play C", "Skip to the end"] { tab.click(button) }
  counts = counts_shown(tab)
  expect tab.is_visible("A match!") and counts.sum() == 40_000
  expect counts.all(count => (count - 13_333).abs() <= 500)
  tab.point_at(sheet(), 546.0, 475.0)
  expect tab.texts(css(".subject")) == ["Footprint 3, a warm-up, came by"]
  expect tab.texts(css(".trail li")) == ["A", "B", "C"]

  tab.press("a")
  wait(1s)
  expect offered(tab) == [] and counts_shown(tab) == counts and tab.is_visible("A match!")
  tab.click("Hop again")
  expect offered(tab) == ["A", "B", "C"]
}

test "picks are narrowed, mirrored and turned as their cards say" {
  tab = open_tab("/")
  open_leaf(tab, "Spleenwort")
  grow_spleenwort(tab)
  expect play(tab, ["D", "A", "C"]).map(((x, y)) => (x.round(), y.round()))
    == [(420.0, 884.0), (425.0, 725.0), (484.0, 831.0)]
  expect tally(tab) == "1 + 0 + 1 + 1 = 3 hops"
}

test "a flea that's running or paused in the air lands, makes the picked hop and waits" {
  (time, is_paused) = (each(3s, 10s), each(false, true))
  tab = open_tab("/")
  tab.click("Let it hop")
  wait(time)
  if is_paused { tab.click("Pause") }
  before = hops_shown(tab)
  tab.click("Play B")
  var counts = tally_shown(tab)
  (x, y) = flea_place(tab)
  expect counts.sum() == before + 1

  // Pin B is at (930, 880).
  wait(1s)
  counts[1] += 1
  (across, down) = flea_place(tab)
  expect across.is_near((x + 930.0) / 2.0, 0.001) and down.is_near((y + 880.0) / 2.0, 0.001)
  expect tally_shown(tab) == counts and tab.texts(css(".go")) == ["Carry on"]
  wait(5s)
  expect tally_shown(tab) == counts
  tab.click("One hop")
  wait(2s)
  expect hops_shown(tab) == before + 3
}

test "a pick that's paused before it leaves the paper isn't lost to the next" {
  tab = open_tab("/")
  for button in ["Play A", "Carry on", "Pause"] { tab.click(button) }
  expect play(tab, ["B"]) == [(592.5, 815.0)] and tally(tab) == "1 + 1 + 0 = 2 hops"
}

test "the row follows the deck, and a change to a card sweeps picked hops away" {
  tab = open_tab("/")
  open_leaf(tab, "Sketchbook")
  open_card(tab, "B")
  tab.click("Remove")
  tab.press("b")
  wait(1s)
  expect offered(tab) == ["A", "C", "D"] and counts_shown(tab) == []
  [(x, y)] = play(tab, ["D"]) else panic("it hopped once")
  expect tally(tab) == "0 + 0 + 1 = 1 hop" and inks_near(tab, "#dust", x, y) != []

  // This pick is still in the air, and goes too.
  tab.click("Play C")
  toggle_mirror(tab, "A")
  wait(1s)
  expect counts_shown(tab) == [] and inks_near(tab, "#dust", x, y) == []
  expect flea_place(tab) == (440.0, 620.0)
  expect play(tab, ["D"]) == [(x, y)]

  for _ in 0..4 { tab.click("Add a card") }
  tab.resize(390, 800)
  expect offered(tab) == ["A", "B", "C", "D", "E", "F", "G"]
  expect not tab.overflows_horizontally(css("html"))
}

test "a card can't be picked after one that forbids it, whether that's in the air or has landed" {
  tab = open_tab("/")
  toggle_bans(tab, "A", ["A", "B"])
  expect offered(tab) == ["A", "B", "C"]
  for (letter, allowed) in [("A", "C"), ("C", "ABC")] {
    tab.click("Play {letter}")
    expect offered(tab).join("") == allowed
    wait(1s)
    expect offered(tab).join("") == allowed
  }
}

test "nothing can be picked while a card is a dead end" {
  tab = open_tab("/")
  toggle_bans(tab, "B", ["A", "B", "C"])
  expect offered(tab) == [] and tab.is_disabled("Play A")
  tab.click("A may follow B")
  expect offered(tab) == ["A", "B", "C"]
}

test "a fast flea offers every card, and stops without playing one that turns out to be forbidden" {
  tab = open_tab("/")
  for card in ["A", "B", "C"] { toggle_bans(tab, card, ["B"]) }
  tab.click("Let it hop")
  wait(8s)
  expect offered(tab) == ["A", "B", "C"]
  before = tally_shown(tab)
  tab.click("Play B")
  wait(2s)
  expect hops_shown(tab) == before.sum() + 1 and tally_shown(tab)[1] == before[1]
  expect tab.is_visible("Carry on") and offered(tab) == ["A", "C"]
}
