import test_tabs { BrowserTab, css, open_tab, wait }

with test_tabs

fn tally(tab: BrowserTab) -> Text { tab.texts(css(".tally"))[0] }

// A test's random numbers are always the same, and these are the tallies that the page gave before
// a card could be picked.
test "a run in which nothing is picked goes as it always did" {
  tab = open_tab("/")
  tab.click("B may follow A")
  for (key, wanted) in [
    ("o", "0 + 1 + 0 = 1 hop"),
    ("o", "1 + 1 + 0 = 2 hops"),
    ("h", "4 + 1 + 0 = 5 hops"),
    ("h", "4 + 1 + 0 = 5 hops"),
    ("o", "5 + 1 + 0 = 6 hops"),
    ("h", "7 + 3 + 3 = 13 hops"),
    ("s", "15,862 + 8,081 + 16,057 = 40,000 hops"),
    ("h", "0 + 1 + 1 = 2 hops"),
    ("s", "16,083 + 7,942 + 15,975 = 40,000 hops"),
  ] {
    tab.press(key)
    wait(2s)
    expect tally(tab) == wanted
  }
}
