// The sliders' notches, and fingers on them. The rules that they share with every other control are
// tested in state/undo.tests and scrolling.tests.
import test_tabs { BrowserTab, css, open_tab }
import ../helpers { cards_shown, open_card, open_phone, pin_place, sheet, toggle_bans }

with test_tabs

test "the sliders and the bans change just the card that's open" {
  tab = open_tab("/")
  open_card(tab, "B")
  tab.type("Part of the way", "11")
  tab.type("Turn", "-45")
  toggle_bans(tab, "C", ["C", "A"])
  expect cards_shown(tab) == [
    "Card A: 1/2 of the way, no turn",
    "Card B: 2/3 of the way, 45° counterclockwise",
    "Card C: 1/2 of the way, no turn, never followed by A or C",
  ]
  expect tab.texts(css(".face .extras")) == ["", "↺45°", "AC"]
  expect tab.value("Turn") == "0"
}

test "the sliders run from a tenth to nine tenths in fifteen notches, and turn in steps of 5°" {
  tab = open_tab("/")
  expect ["min", "max"].map(name => tab.attribute("Part of the way", name) else "") == ["0", "14"]
  expect ["min", "max", "step"].map(name => tab.attribute("Turn", name) else "")
    == ["-180", "180", "5"]

  for (notch, turn, words) in [
    ("0", "-180", "1/10 of the way, 180° counterclockwise"),
    ("14", "180", "9/10 of the way, 180° clockwise"),
  ] {
    tab.type("Part of the way", notch)
    tab.type("Turn", turn)
    expect cards_shown(tab)[0] == "Card A: {words}"
  }
}

// Puts a finger on a slider, this part of the way along it, and drags it by way of the others.
fn slide_finger(tab: BrowserTab, slider: Str, parts: [F64]) {
  box = tab.bounding_box(slider)
  tab.finger_down(slider, parts[0] * box.width, box.height / 2.0)
  for part in parts[1..] { tab.finger_move(slider, part * box.width, box.height / 2.0) }
}

test "a finger's tap on a slider is one step, and so is its drag" {
  tab = open_phone()
  for (parts, way) in [([0.2][..], "1/4"), ([0.2, 0.6, 1.0][..], "9/10")] {
    slide_finger(tab, "Part of the way", parts)
    tab.finger_up()
    expect cards_shown(tab)[0] == "Card A: {way} of the way, no turn"
  }

  for way in ["1/4", "1/2"] {
    tab.click("Undo")
    expect cards_shown(tab)[0] == "Card A: {way} of the way, no turn"
  }

  expect tab.is_disabled("Undo")
  tab.finger_down(sheet(), 800.0, 260.0)
  tab.finger_move(sheet(), 500.0, 95.0)
  tab.finger_up()
  expect pin_place(tab, "C") == "translate(500 135)"
}

test "a card follows a finger along its slider, and takes a very short drag as the finger lifts" {
  tab = open_phone()
  slide_finger(tab, "Turn", [0.5, 0.75])
  expect cards_shown(tab)[0] == "Card A: 1/2 of the way, 95° clockwise"
  tab.cancel_touch()
  slide_finger(tab, "Turn", [0.5, 0.547])
  tab.finger_up()
  expect cards_shown(tab)[0] == "Card A: 1/2 of the way, 20° clockwise"
  tab.click("Undo")
  expect cards_shown(tab)[0] == "Card A: 1/2 of the way, 95° clockwise"
}
