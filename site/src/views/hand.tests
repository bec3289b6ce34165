import test_tabs { BrowserTab, css, open_tab, role, wait }
import ../helpers {
  cards_shown, counts_shown, is_inside, open_card, set_width, tally_shown, toggle_bans,
}

with test_tabs

test "a card with no successor is flagged, and the flea won't start until that's mended" {
  tab = open_tab("/")
  toggle_bans(tab, "B", ["A", "B"])
  expect tab.is_enabled("Let it hop") and not tab.is_visible("Dead end")

  tab.click("C may follow B")
  expect tab.texts(css(".dead-end b")) == ["B"] and tab.is_visible("Dead end")
  expect tab.has_text(role(:alert), "No card may follow B, so the flea would be stuck.")
  for button in ["Let it hop", "One hop", "Skip to the end"] { expect tab.is_disabled(button) }

  tab.click("A may follow B")
  expect tab.is_enabled("Let it hop") and not tab.is_visible("Dead end")
}

test "every card with no successor is flagged and named, until the last is mended" {
  tab = open_tab("/")
  for card in ["C", "A", "B"] { toggle_bans(tab, card, ["A", "B", "C"]) }
  expect tab.texts(css(".dead-end b")) == ["A", "B", "C"]
  expect tab.texts(css(".foot")) == ["Dead end", "Dead end", "Dead end"]
  expect tab.has_text(role(:alert), "No card may follow A, B or C, so")

  toggle_bans(tab, "B", ["A"])
  expect tab.texts(css(".foot")) == ["Dead end", "–", "Dead end"]
  expect tab.has_text(role(:alert), "No card may follow A or C, so")
  for button in ["Let it hop", "One hop", "Skip to the end"] { expect tab.is_disabled(button) }

  toggle_bans(tab, "A", ["A"])
  tab.reload()
  expect tab.texts(css(".dead-end b")) == ["C"] and tab.is_disabled("Let it hop")
  toggle_bans(tab, "C", ["C"])
  expect tab.count(css(".dead-end")) == 0 and tab.is_enabled("Let it hop")
}

test "removing a card flags one that could only be followed by it" {
  tab = open_tab("/")
  toggle_bans(tab, "A", ["A", "B"])
  open_card(tab, "C")
  tab.click("Remove")
  expect tab.texts(css(".dead-end b")) == ["A"] and tab.is_disabled("Let it hop")
}

test "each card shows its own count, and one that nothing may lead to is hardly played" {
  tab = open_tab("/")
  for card in ["A", "B", "C"] { toggle_bans(tab, card, ["B"]) }
  open_card(tab, "C")
  tab.type("Part of the way", "12")
  tab.click("Skip to the end")

  // B can only be the first card, and C's copy has a quarter of the area of A's.
  [a, b, c] = counts_shown(tab) else panic("there are three cards")
  expect a + b + c == 40_000 and b <= 1 and 7_600 < c < 8_400
  expect tally_shown(tab) == [a, b, c]
}

test "a narrow card is played less, and a flat one is still played" {
  tab = open_tab("/")
  set_width(tab, "B", 2)
  set_width(tab, "C", 0)
  tab.click("Skip to the end")

  // They hold 250, 125 and 30 tickets.
  [a, b, c] = counts_shown(tab) else panic("there are three cards")
  expect (a - 24_691).abs() <= 500 and (b - 12_346).abs() <= 500 and (c - 2963).abs() <= 500
  expect a + b + c == 40_000
  expect tab.has_text(css(".subject"), "a stray") and tab.count(css(".trail li")) == 4
}

test "a slow flea shows which card it drew, and which ones it couldn't" {
  tab = open_tab("/")
  toggle_bans(tab, "A", ["A", "C"])
  toggle_bans(tab, "B", ["A", "B"])
  toggle_bans(tab, "C", ["B", "C"])
  for _ in 0..4 {
    tab.click("One hop")
    before = counts_shown(tab)
    drawn = tab.texts(css(".drawn b"))
    wait(1s)
    played = ["A", "B", "C"].find(drawn[0]) else panic("no card was drawn")
    expect counts_shown(tab)[played] == before[played] + 1
    expect tab.texts(css(".drawn b")) == [["B", "C", "A"][played]]
    expect tab.count(css(".barred")) == 2 and tab.count(css(".barred.drawn")) == 0
  }
}

test "cards can be added up to seven, and removed down to one" {
  tab = open_tab("/")
  tab.type("Turn", "30")
  for _ in 0..4 { tab.click("Add a card") }
  expect cards_shown(tab)[6] == "Card G: 1/2 of the way, 30° clockwise"
  expect tab.is_visible("Card G") and not tab.is_visible("Add a card")

  tab.click("Same hop for all")
  expect cards_shown(tab).all(card => card.ends_with("30° clockwise"))
  for _ in 0..6 { tab.click("Remove") }
  expect cards_shown(tab).size == 1 and tab.is_disabled("Remove")
}

test "a card's diagram shows where it carries the sheet" {
  tab = open_tab("/")
  open_card(tab, "C")
  tab.type("Turn", "90")

  // The top left corner is (-800, -300) from pin C. Halved and turned, that's (150, -400).
  points = tab.attribute(css("#card-c polygon"), "points")
  expect points == some("950,-100 950,400 450,400 450,-100")
}

test "a card's diagram is narrowed, and its flag flies the other way in a mirror" {
  tab = open_tab("/")
  set_width(tab, "C", 2)

  // Distances from pin C, at (800, 300), are halved going down and quartered going across.
  expect tab.attribute(css("#card-c polygon"), "points") == "600,150 850,150 850,650 600,650"
  expect tab.attribute(css("#card-c .flag"), "points") == "675,575 675,225 800,325 675,425"
  tab.click("Mirror")
  expect tab.attribute(css("#card-c polygon"), "points") == "1000,150 750,150 750,650 1000,650"
  expect tab.attribute(css("#card-c .flag"), "points") == "925,575 925,225 800,325 925,425"
  tab.type("Width", "0")
  expect tab.attribute(css("#card-c polygon"), "points") == "800,150 800,150 800,650 800,650"
  expect tab.texts(css("#card-c .extras > *")) == ["flat", "mirrored"]
}

// All that's on card A's face is inside it, and no part lies over another.
fn expect_clear_face(tab: BrowserTab) {
  diagram = tab.bounding_box(css("#card-a svg"))
  expect tab.bounding_boxes(css("#card-a svg > *")).all(shape => is_inside(shape, diagram))

  face = tab.bounding_box(css("#card-a"))
  parts = tab.bounding_boxes(css("#card-a :is(b, svg, .way, .extras > *, .foot)"))
  for at, part in parts {
    expect is_inside(part, face) and not parts[..at].any(other => other.overlaps(part))
  }
}

test "a card's diagram stays clear of its writing, and all that a card can say fits on it" {
  set_time_limit(2m)
  tab = open_tab("/")
  tab.resize(each(1280, 390), 800)
  for _ in 0..4 { tab.click("Add a card") }
  open_card(tab, "A")
  tab.type("Part of the way", "0")
  tab.type("Turn", "120")
  expect_clear_face(tab)

  tab.type("Width", "3")
  tab.click("Mirror")
  toggle_bans(tab, "A", ["B", "C", "D", "E", "F", "G"])
  expect tab.texts(css("#card-a :is(.way, .extras > *)"))
    == ["1/10", "↻120°", "3/4 width", "mirrored", "BCDEFG"]
  expect_clear_face(tab)

  // This has the longest fraction and the most bans, and swings the copy off every side in turn.
  tab.type("Part of the way", "4")
  tab.click("A may follow A")
  for turn in -180..180 by 45 {
    tab.type("Turn", "{turn}")
    expect_clear_face(tab)
  }
}
