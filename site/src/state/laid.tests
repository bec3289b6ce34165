// What sweeps the dust away, and what leaves it.
import test_tabs { BrowserTab, css, open_tab, wait }
import ../helpers {
  counts_shown, drag_pin, hops_shown, inks_near, laid_out, open_card, open_leaf, toggle_bans,
}

with test_tabs

type Change =
  | stride
  | turn
  | width
  | mirror
  | ban
  | nudge
  | add
  | remove
  | same_hop
  | start_over
  | undo
  | undo_key
  | redo
  | redo_key
  | other_plate

type Stage = hopping | paused | finished

// Opens the triangle with one change to undo and one to redo, so that every control does something.
fn open_midway() -> BrowserTab {
  tab = open_tab("/")
  tab.type("Turn", "30")
  tab.click("B may follow A")
  tab.click("Undo")
  tab
}

fn make(tab: BrowserTab, change: Change) {
  match change {
    :stride => tab.type("Part of the way", "3")
    :turn => tab.type("Turn", "45")
    :width => tab.type("Width", "2")
    :mirror => tab.click("Mirror")
    :ban => tab.click("C may follow A")
    :nudge => tab.press_in("Pin A", "up")
    :add => tab.click("Add a card")
    :remove => tab.click("Remove")
    :same_hop => tab.click("Same hop for all")
    :start_over => tab.click("Start over")
    :undo => tab.click("Undo")
    :undo_key => tab.press("ctrl+z")
    :redo => tab.click("Redo")
    :redo_key => tab.press("ctrl+shift+z")
    :other_plate => open_leaf(tab, "Lace")
  }
}

fn hop_until(tab: BrowserTab, stage: Stage) {
  if stage == :finished { return tab.click("Skip to the end") }
  tab.click("Let it hop")
  wait(2s)
  if stage == :paused { tab.click("Pause") }
}

fn is_swept(tab: BrowserTab) -> Bool {
  counts_shown(tab) == []
    and tab.is_visible("Let it hop")
    and tab.texts(css(".tally")) == ["The flea is waiting, with ink on its feet."]
    and tab.count(css(".verdict, .scores, .suspect, .route, .route-lines")) == 0
}

test "every way of changing the cards stops the flea, sweeps up and is saved" {
  (change, stage) = (each(Change.all), each(Stage.all))
  tab = open_midway()
  hop_until(tab, stage)
  before = laid_out(tab)
  expect hops_shown(tab) > 0 and not is_swept(tab)
  expect (tab.count(css(".scores")) == 1) == (stage == :finished)

  make(tab, change)
  after = laid_out(tab)
  expect after != before and is_swept(tab)
  wait(2s)
  expect is_swept(tab)
  tab.reload()
  expect laid_out(tab) == after
}

test "a drag and a surprise sweep up too" {
  tab = open_tab("/")
  open_leaf(tab, "Sketchbook")
  tab.click("Skip to the end")
  drag_pin(tab, (500.0, 100.0), (600.0, 60.0))
  expect is_swept(tab)
  tab.click("Skip to the end")
  expect not is_swept(tab)
  tab.click("Surprise me")
  expect is_swept(tab)
}

test "changing a card stops the flea and clears its counts, but opening one doesn't" {
  tab = open_tab("/")
  tab.click("Let it hop")
  wait(3s)
  open_card(tab, "B")
  expect hops_shown(tab) > 0 and tab.is_visible("Pause")
  tab.type("Turn", "10")
  wait(2s)
  expect counts_shown(tab) == [] and tab.is_visible("Let it hop")
}

test "the verdict and the dust go when a card changes, or the flea hops again" {
  tab = open_tab("/")
  tab.click("Skip to the end")
  expect tab.is_visible("Not yet") and tab.count(css(".route")) == 1
  tab.click(css(".suspect:first-of-type"))
  tab.click("Hop again")
  expect not tab.is_visible("Not yet") and tab.count(css(".route")) == 0

  tab.click("Skip to the end")
  expect tab.count(css(".suspect[aria-pressed=true]")) == 0
  expect inks_near(tab, "#dust", 500.0, 880.0) != []
  toggle_bans(tab, "A", ["A"])
  expect not tab.is_visible("Not yet") and inks_near(tab, "#dust", 500.0, 880.0) == []
}

test "what changes no card leaves the dust alone" {
  tab = open_tab("/")
  tab.click("Skip to the end")
  counts = counts_shown(tab)
  for key in ["ctrl+z", "ctrl+shift+z"] { tab.press(key) }
  for control in ["Same hop for all", "Tracing paper"] { tab.click(control) }
  open_leaf(tab, "Triangle")
  expect counts_shown(tab) == counts and tab.is_visible("Not yet") and tab.is_disabled("Undo")
}
