import test_tabs { css, open_tab }
import ../helpers {
  grow_spleenwort, has_ink, inks_near, open_card, open_leaf, set_width, toggle_bans, toggle_mirror,
}
import ../rules/fixtures { doily_code }

with test_tabs

test "the tracing shows the open card's copy of the target, in its ink" {
  tab = open_tab("/")

  // Card A's copy is the triangle's bottom left third, and card B's is the bottom right.
  expect has_ink(inks_near(tab, "#tracing", 90.0, 871.0), :card_a)
  expect inks_near(tab, "#tracing", 910.0, 871.0) == []
  open_card(tab, "B")
  expect has_ink(inks_near(tab, "#tracing", 910.0, 871.0), :card_b)
  expect inks_near(tab, "#tracing", 90.0, 871.0) == []
}

test "the tracing is lifted by its switch, and while the flea is out" {
  tab = open_tab("/")
  tab.click("Tracing paper")
  expect tab.count(css("#tracing")) == 0
  tab.click("Tracing paper")
  expect tab.count(css("#tracing")) == 1
  tab.click("One hop")
  expect tab.count(css("#tracing")) == 0
}

test "the tracing shows a flat card's line, and leaves its copy out after a ban" {
  set_time_limit(2m)
  tab = open_tab("/")
  open_leaf(tab, "Spleenwort")
  grow_spleenwort(tab)
  open_card(tab, "D")
  for y in [945.0, 860.0, 780.0] { expect inks_near(tab, "#tracing", 420.0, y) != [] }
  for (x, y) in [(420.0, 765.0), (420.0, 960.0), (410.0, 860.0), (430.0, 860.0)] {
    expect inks_near(tab, "#tracing", x, y) == []
  }

  open_card(tab, "A")
  expect inks_near(tab, "#tracing", 423.0, 745.0) != []
  toggle_bans(tab, "D", ["A"])
  open_card(tab, "A")
  expect inks_near(tab, "#tracing", 423.0, 745.0) == []
  for (x, y) in [(350.0, 605.0), (500.0, 675.0)] { expect inks_near(tab, "#tracing", x, y) != [] }
}

test "once the flea has started, the caption says when the tracing comes back" {
  start = each("Let it hop", "One hop", "Skip to the end")
  (leaf, usual) = each(
    ("Triangle", "Shows where card A would carry the picture."),
    ("Sketchbook", "Shows a draft of what the flea would draw."),
  )
  tab = open_tab("/")
  open_leaf(tab, leaf)
  set_width(tab, "B", 2)
  set_width(tab, "C", 0)
  tab.click(start)
  expect tab.texts(css(".tracing small")) == ["Comes back when you change a card."]
  toggle_mirror(tab, "A")
  expect tab.texts(css(".tracing small")) == [usual] and tab.count(css("#tracing")) == 1
  expect tab.is_visible("The flea is waiting, with ink on its feet.")
}

test "on a dare whose copies overlap, the right cards' tracing has no branch off the target" {
  set_time_limit(2m)
  tab = open_tab("/?cards=6&dare={doily_code}")
  for (card, banned) in [
    ("A", "B C F"), ("B", "A C D"), ("C", "B D E"), ("D", "C E F"), ("E", "A D F"), ("F", "A B E"),
  ] {
    toggle_bans(tab, card, banned.words().list())
  }

  open_card(tab, "A")
  for y in [100.0, 480.0] { expect inks_near(tab, "#tracing", 500.0, y) != [] }
  expect inks_near(tab, "#tracing", 414.0, 230.0) == []
}

test "the tracing spills into the lace's corner until A is forbidden after A" {
  tab = open_tab("/")
  open_leaf(tab, "Lace")
  expect inks_near(tab, "#tracing", 210.0, 210.0) != []
  expect inks_near(tab, ".guide", 210.0, 210.0) == []
  toggle_bans(tab, "A", ["A"])
  expect inks_near(tab, "#tracing", 210.0, 210.0) == []
}
