import test_tabs { css, open_tab, wait }
import ../helpers { has_ink, inks_near }

with test_tabs

test "each hop leaves the flea, and a blot of the card's ink, half way to the pin" {
  tab = open_tab("/")
  tab.click("Remove")
  tab.click("Remove")
  expect tab.attribute(css(".flea"), "transform") == some("translate(440 620)")

  // Only card C is left, and its pin is at (800, 300).
  for (x, y) in [(620.0, 460.0), (710.0, 380.0)] {
    expect inks_near(tab, "#dust", x, y) == []
    tab.click("One hop")
    wait(1s)
    expect has_ink(inks_near(tab, "#dust", x, y), 168, 100, 0)

    transform = tab.attribute(css(".flea"), "transform") else ""
    place = transform.replace("translate(", "").replace(")", "").words().list()
    expect place.map(number => (number.to_float() else 0.0).round()) == [x, y]
  }

  expect has_ink(inks_near(tab, "#dust", 620.0, 460.0), 168, 100, 0)

  // A change to the card sweeps up an unfinished run too.
  tab.type("Turn", "5")
  expect inks_near(tab, "#dust", 620.0, 460.0) == []
}
