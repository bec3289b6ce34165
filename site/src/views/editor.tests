import test_tabs { BrowserTab, css, open_tab, wait }
import ../helpers {
  cards_shown, counts_shown, flea_place, hops_shown, open_card, open_leaf, open_phone, pin_place,
  set_width, sheet, swipe_up, toggle_bans, toggle_mirror,
}

with test_tabs

test "the width and the mirror are told after the turn and before the bans, unless they're plain" {
  tab = open_tab("/")
  expect ["min", "max"].map(name => tab.attribute("Width", name) else "") == ["0", "4"]
  for notch, words in [", flat", ", 1/4 width", ", 1/2 width", ", 3/4 width", ""] {
    set_width(tab, "B", notch)
    expect cards_shown(tab)[1] == "Card B: 1/2 of the way, no turn{words}"
  }

  toggle_mirror(tab, "B")
  set_width(tab, "C", 3)
  toggle_mirror(tab, "C")
  toggle_bans(tab, "C", ["A"])
  expect cards_shown(tab) == [
    "Card A: 1/2 of the way, no turn",
    "Card B: 1/2 of the way, no turn, mirrored",
    "Card C: 1/2 of the way, no turn, 3/4 width, mirrored, never followed by A",
  ]
  expect tab.value("Width") == "3" and tab.is_checked("Mirror")
  open_card(tab, "A")
  expect tab.value("Width") == "4" and not tab.is_checked("Mirror")
}

// Makes one hop on a swept sheet, and returns where the flea lands.
fn first_landing(tab: BrowserTab) -> (F64, F64) {
  tab.click("One hop")
  wait(1s)
  expect counts_shown(tab) == [1]
  flea_place(tab)
}

test "a narrowed, mirrored and turned hop is one hop, and lands where its card says" {
  tab = open_tab("/")
  open_leaf(tab, "Sketchbook")
  for _ in 0..3 { tab.click("Remove") }
  tab.type("Part of the way", "8")
  tab.type("Turn", "90")
  tab.type("Width", "2")
  tab.click("Mirror")
  expect cards_shown(tab) == ["Card D: 1/2 of the way, 90° clockwise, 1/2 width, mirrored"]
  expect first_landing(tab) == (440.0, 515.0)
  tab.click("Mirror")
  expect first_landing(tab) == (440.0, 485.0)
  tab.type("Width", "0")
  for _ in 0..2 {
    expect first_landing(tab) == (440.0, 500.0)
    tab.click("Mirror")
  }

  tab.type("Width", "4")
  expect first_landing(tab) == (440.0, 470.0)
}

test "a narrow card is played less, and a flat one is still played" {
  tab = open_tab("/")
  set_width(tab, "B", 2)
  set_width(tab, "C", 0)
  tab.click("Skip to the end")

  // They hold 250, 125 and 30 tickets.
  [a, b, c] = counts_shown(tab) else panic("there are three cards")
  expect (a - 24_691).abs() <= 500 and (b - 12_346).abs() <= 500 and (c - 2963).abs() <= 500
  expect a + b + c == 40_000
  expect tab.has_text(css(".subject"), "a stray") and tab.count(css(".trail li")) == 4
}

// Puts a finger on a slider, this part of the way along it, and drags it by way of the others.
fn slide_finger(tab: BrowserTab, slider: Str, parts: [F64]) {
  box = tab.bounding_box(slider)
  tab.finger_down(slider, parts[0] * box.width, box.height / 2.0)
  for part in parts[1..] { tab.finger_move(slider, part * box.width, box.height / 2.0) }
}

test "a swipe that starts on a slider leaves the card, the run and the report" {
  set_time_limit(2m)
  slider = each("Part of the way", "Turn", "Width")
  tab = open_phone()
  tab.click("Skip to the end")
  box = tab.bounding_box(slider)
  swipe_up(tab, slider, box.width / 5.0, box.height / 2.0)
  expect cards_shown(tab)[0] == "Card A: 1/2 of the way, no turn"
  expect counts_shown(tab).sum() == 40_000 and tab.is_visible("Not yet") and tab.is_disabled("Undo")

  tab.click("Hop again")
  wait(2s)
  hops = hops_shown(tab)
  swipe_up(tab, slider, box.width / 5.0, box.height / 2.0)
  wait(2s)
  expect tab.is_visible("Pause") and hops_shown(tab) > hops > 0
}

test "a finger's tap on a slider is one step, and so is its drag" {
  tab = open_phone()
  for (parts, way) in [([0.2][..], "1/4"), ([0.2, 0.6, 1.0][..], "9/10")] {
    slide_finger(tab, "Part of the way", parts)
    tab.finger_up()
    expect cards_shown(tab)[0] == "Card A: {way} of the way, no turn"
  }

  for way in ["1/4", "1/2"] {
    tab.click("Undo")
    expect cards_shown(tab)[0] == "Card A: {way} of the way, no turn"
  }

  expect tab.is_disabled("Undo")
  tab.finger_down(sheet(), 800.0, 260.0)
  tab.finger_move(sheet(), 500.0, 95.0)
  tab.finger_up()
  expect pin_place(tab, "C") == "translate(500 135)"
}

test "a card follows a finger along its slider, and takes a very short drag as the finger lifts" {
  tab = open_phone()
  slide_finger(tab, "Turn", [0.5, 0.75])
  expect cards_shown(tab)[0] == "Card A: 1/2 of the way, 95° clockwise"
  tab.cancel_touch()
  slide_finger(tab, "Turn", [0.5, 0.547])
  tab.finger_up()
  expect cards_shown(tab)[0] == "Card A: 1/2 of the way, 20° clockwise"
  tab.click("Undo")
  expect cards_shown(tab)[0] == "Card A: 1/2 of the way, 95° clockwise"
}
