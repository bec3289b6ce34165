import test_tabs { open_tab, wait }
import ../helpers { flea_place, has_ink, inks_near }

with test_tabs

test "each hop leaves the flea, and a blot of the card's ink, half way to the pin" {
  tab = open_tab("/")
  tab.click("Remove")
  tab.click("Remove")
  expect flea_place(tab) == (440.0, 620.0)

  // Only card C is left, and its pin is at (800, 300).
  for (x, y) in [(620.0, 460.0), (710.0, 380.0)] {
    expect inks_near(tab, "#dust", x, y) == []
    tab.click("One hop")
    wait(1s)
    expect has_ink(inks_near(tab, "#dust", x, y), :card_c)
    expect flea_place(tab) == (x, y)
  }

  expect has_ink(inks_near(tab, "#dust", 620.0, 460.0), :card_c)

  // A change to the card sweeps up an unfinished run too.
  tab.type("Turn", "5")
  expect inks_near(tab, "#dust", 620.0, 460.0) == []
}
