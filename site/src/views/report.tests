import test_tabs { BrowserTab, css, open_tab }
import ../helpers { counts_shown, has_ink, inks_near, mend_triangle, number_in, open_card, sheet }

with test_tabs

fn scores(tab: BrowserTab) -> List<F64> {
  tab.texts(css(".score b")).map(text => text.replace("%", "").to_float() else panic("it's {text}"))
}

fn trail_shown(tab: BrowserTab) -> List<Text> { tab.texts(css(".trail li")) }

fn subject(tab: BrowserTab) -> Text { tab.texts(css(".subject"))[0] }

// The right triangle, and a fourth card that puts a small copy in the hole in its middle.
fn run_with_a_fourth_card(tab: BrowserTab) {
  mend_triangle(tab)
  for _ in 0..3 { tab.click("Add a card") }
  tab.type("Part of the way", "12")
  for letter in ["D", "E"] {
    open_card(tab, letter)
    tab.click("Remove")
  }

  tab.click("Skip to the end")
}

test "the right cards match, and each third of the triangle is in its card's ink" {
  tab = open_tab("/")
  mend_triangle(tab)
  tab.click("Skip to the end")
  expect tab.is_visible("A match!") and scores(tab) == [100.0, 100.0]
  expect tab.has_text(css(".verdict"), "Matched") and tab.count(css(".score.passed")) == 2
  expect tab.texts(css(".report [role=status]")) == ["The dust matches the target."]
  expect tab.has_text(css(".moral"), "Sierpiński") and not tab.is_visible("Next stray")
  expect has_ink(inks_near(tab, "#dust", 90.0, 871.0), :card_a)
  expect has_ink(inks_near(tab, "#dust", 910.0, 871.0), :card_b)
  expect has_ink(inks_near(tab, "#dust", 500.0, 160.0), :card_c)
}

test "too few cards leave yellow gaps and no strays" {
  tab = open_tab("/")
  open_card(tab, "C")
  tab.click("Remove")
  tab.click("Skip to the end")

  // A and B draw only the bottom edge, which is all on the target.
  expect tab.is_visible("Not yet") and scores(tab)[0] == 100.0 and scores(tab)[1] < 10.0
  expect tab.texts(css(".key")) == ["Both need 99.5%. Gaps are yellow."]
  expect tab.count(css(".suspect")) == 0
  expect tab.texts(css(".score.passed span")) == ["Footprints on the target"]
  expect tab.has_text(css(".verdict"), "Try again") and tab.count(css(".seal, .moral")) == 0
  expect tab.has_text(css(".report [role=status]"), "No match.")
  expect tab.has_text(css(".report [role=status]"), "of the target is covered")
  expect has_ink(inks_near(tab, "#dust", 500.0, 160.0), :gap_yellow)
  expect has_ink(inks_near(tab, "#dust", 500.0, 880.0), :black)
}

type Miss = gaps | strays | both

test "whatever a miss falls short in, a screen reader hears each score that's shown" {
  set_time_limit(2m)
  miss = each(Miss.all)
  tab = open_tab("/")
  match miss {
    :gaps => {
      open_card(tab, "C")
      tab.click("Remove")
      tab.click("Skip to the end")
    }
    :strays => run_with_a_fourth_card(tab)
    :both => tab.click("Skip to the end")
  }

  expect scores(tab).map(score => score < 99.5) == [miss != :gaps, miss != :strays]
  [on_target, covered] = tab.texts(css(".score b")) else panic("there are two scores")
  heard = tab.texts(css(".report [role=status]"))[0]
  expect heard.starts_with("No match.") and heard.contains(" {on_target} of the footprints")
  expect heard.contains(" {covered} of the target")
}

test "strays are red, are counted, and name the card that made them" {
  set_time_limit(2m)
  tab = open_tab("/")
  run_with_a_fourth_card(tab)
  strays = number_in(tab.texts(css(".key b"))[0])
  expect scores(tab)[0] == F64(1000 * (39_960 - strays) / 39_960) / 10.0
  expect has_ink(inks_near(tab, "#dust", 500.0, 694.0), :stray_red)

  // F's copy is in the hole, apart from its three corners, which touch the hole's edges.
  expect tab.texts(css(".pair")).sorted() == ["A then F", "B then F", "C then F", "F then F"]
  for share in tab.texts(css(".share")) {
    (part, whole) = share.cut_text(" of ")
    expect number_in(part) * 100 >= number_in(whole else "") * 98
  }

  // Between them, the four endings have all of F's footprints but those of the warm-up.
  shares = tab.texts(css(".share"))
  total = shares.sum(share => number_in(share.cut_text(" of ").1 else ""))
  expect 0 <= counts_shown(tab)[3] - total <= 40 and shares.sum(share => number_in(share)) < total

  (part, whole) = shares[0].cut_text(" of ")
  expect tab.texts(css(".pair"))[0] == "F then F" and some(part) == whole

  expect subject(tab).contains("a stray") and trail_shown(tab)[3] == "F"
}

test "accusing an ending picks out its strays, until it's pressed again" {
  set_time_limit(2m)
  tab = open_tab("/")
  run_with_a_fourth_card(tab)
  tab.click(css(".pair", text: "B then F"))
  var seen = Set<Text>()
  for _ in 0..3 {
    expect trail_shown(tab)[2..] == ["B", "F"] and tab.texts(css(".route text")) == trail_shown(tab)
    seen.add(subject(tab))
    tab.click("Next stray")
  }

  // These are the right and left feet of F's copy, which come after B and after A.
  expect seen.size == 3 and has_ink(inks_near(tab, "#dust", 590.0, 692.0), :stray_red)
  expect not has_ink(inks_near(tab, "#dust", 410.0, 692.0), :stray_red)
  tab.click(css(".pair", text: "B then F"))
  expect has_ink(inks_near(tab, "#dust", 410.0, 692.0), :stray_red)
}

test "pointing at a footprint spells out its place, and a click keeps it" {
  set_time_limit(2m)
  tab = open_tab("/")
  mend_triangle(tab)
  tab.click("Skip to the end")

  // This is in the top third, and in that one's left third, then the right, and then the top.
  tab.point_at(sheet(), 446.0, 440.0)
  expect trail_shown(tab) == ["C", "B", "A", "C"] and subject(tab).contains("on target")
  for (name, place) in [("cx", 446.0), ("cy", 440.0)] {
    expect (tab.attribute(css(".route .end"), name)?.to_float() else 0.0).is_near(place, 10.0)
  }

  tab.hover("Hop again")
  expect trail_shown(tab) == []

  tab.point_at(sheet(), 446.0, 440.0)
  tab.pointer_down()
  tab.pointer_up()
  tab.hover("Hop again")
  expect trail_shown(tab) == ["C", "B", "A", "C"]
}

test "the keyboard alone can ask about a footprint that's on the target" {
  tab = open_tab("/")
  mend_triangle(tab)
  tab.press("s")

  // This goes from the last pin to the middle of the sheet, and on to (450, 440).
  tab.press("tab")
  for key in ["shift+left", "shift+up", "up"] { tab.press(key) }
  expect trail_shown(tab) == ["C", "B", "A", "C"] and subject(tab).contains("on target")
}

test "Next stray shows a stray while the mouse rests on another footprint" {
  tab = open_tab("/")
  tab.click("Skip to the end")
  tab.point_at(sheet(), 500.0, 880.0)
  expect subject(tab).contains("on target")
  tab.press_in("Next stray", "enter")
  expect subject(tab).contains("a stray")
}

// The footprints that are shown as each of the report's buttons is pressed from the keyboard.
fn shown_by_keys(tab: BrowserTab, before_each: fn()) -> List<Text> {
  pairs = List.filled_by(4, i => css(".suspect:nth-of-type({i + 1})"))
  pairs.flat_map(pair => [copy pair, "Next stray"]).map(button => {
    before_each()
    tab.press_in(button, "enter")
    subject(tab)
  })
}

test "the keys show the same strays, wherever the mouse was left" {
  set_time_limit(2m)
  tab = open_tab("/")
  tab.click("Skip to the end")
  wanted = shown_by_keys(tab, () => {})
  expect Set.of(wanted).size == 8 and wanted.all(it => it.contains("a stray"))

  // These are on the target, on a stray and on bare paper.
  for (x, y) in [(500.0, 880.0), (790.0, 320.0), (100.0, 100.0)] {
    expect shown_by_keys(tab, () => {
      tab.point_at(sheet(), x + 1.0, y)
      tab.point_at(sheet(), x, y)
    }) == wanted
  }
}

test "the first footprint is a warm-up, with one card behind it" {
  tab = open_tab("/")
  tab.click("Remove")
  tab.click("Remove")
  tab.click("Skip to the end")

  // That's half way from the flea's start to pin C.
  tab.point_at(sheet(), 620.0, 460.0)
  expect subject(tab) == "Footprint 1, a warm-up, came by" and trail_shown(tab) == ["C"]
}
