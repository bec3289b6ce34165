import test_tabs { BrowserTab, css, open_tab }
import ../helpers {
  drag_pin, hops_shown, laid_out, open_card, open_leaf, open_phone, open_touch_screen, pin_place,
  sheet,
}

with test_tabs

test "a pin follows the pointer, snaps to a peg, and stays put once it's let go" {
  tab = open_tab("/")
  drag_pin(tab, (800.0, 300.0), (650.0, 420.0))
  expect pin_place(tab, "C") == "translate(650 420)" and tab.is_visible("Card C")
  drag_pin(tab, (650.0, 420.0), (512.0, 150.0))
  expect pin_place(tab, "C") == "translate(500 135)"
  tab.point_at(sheet(), 300.0, 500.0)
  expect pin_place(tab, "C") == "translate(500 135)"
}

test "a peg takes a pin that's dropped 25 away but not 27, and one that's nudged to 7 but not 17" {
  tab = open_tab("/")
  drag_pin(tab, (800.0, 300.0), (500.0, 160.0))
  expect pin_place(tab, "C") == "translate(500 135)"
  tab.click("Undo")
  drag_pin(tab, (800.0, 300.0), (500.0, 162.0))
  expect pin_place(tab, "C") == "translate(500 162)"
  for down in [152, 135] {
    tab.press("up")
    expect pin_place(tab, "C") == "translate(500 {down})"
  }
}

test "a pin can't be dragged off the sheet" {
  tab = open_tab("/")
  drag_pin(tab, (800.0, 300.0), (1100.0, 300.0))
  expect pin_place(tab, "C") == "translate(1000 300)"
}

test "clicking a pin opens its card and leaves the dust alone" {
  tab = open_tab("/")
  tab.click("Skip to the end")
  tab.click("Pin B")
  expect tab.is_visible("Card B") and hops_shown(tab) == 40_000
}

test "a tap that slips by two pixels opens the card, and leaves the pin and the dust alone" {
  tab = open_tab("/")
  open_leaf(tab, "Sketchbook")
  for _ in 0..2 { tab.press_in("Pin A", "down") }
  open_card(tab, "B")
  tab.click("Skip to the end")
  pixel = 1000.0 / tab.bounding_box(css(".sheet")).width
  drag_pin(tab, (500.0, 120.0), (500.0 + 2.0 * pixel, 120.0))
  expect tab.is_visible("Card A") and pin_place(tab, "A") == "translate(500 120)"
  expect hops_shown(tab) == 40_000
}

type Pointer = mouse | finger

// Presses on the head of pin A, at (70, 860), goes by way of these offsets in pixels, and lets go.
fn press_pin(tab: BrowserTab, pointer: Pointer, path: [(F64, F64)]) {
  paper = css(".sheet")
  width = tab.bounding_box(paper).width
  (x, y) = ((0.07 * width).round(), (0.82 * width).round())
  match pointer {
    :mouse => {
      tab.point_at(paper, x, y)
      tab.pointer_down()
      for (right, down) in path { tab.point_at(paper, x + right, y + down) }
      tab.pointer_up()
    }
    :finger => {
      tab.finger_down(paper, x, y)
      for (right, down) in path { tab.finger_move(paper, x + right, y + down) }
      tab.finger_up()
    }
  }
}

test "on any screen, a press is a tap until it's 5 pixels from where it began, and then a drag" {
  set_time_limit(3m)
  (pointer, width) = (each(Pointer.all), each(390, 1280))
  tab = if pointer == :finger { open_phone() } else { open_tab("/") }
  tab.resize(width, 1400)

  // This is within reach of the peg at (70, 880), so the least drag would move it.
  for _ in 0..2 { tab.press_in("Pin A", "up") }
  before = laid_out(tab)
  tab.click("Skip to the end")
  ways = [(1.0, 0.0), (0.0, 1.0), (-1.0, 0.0), (0.0, -1.0), (0.6, -0.8), (-0.8, 0.6)]
  for reach in [1.0, 4.9] {
    open_card(tab, "B")
    press_pin(tab, pointer, ways.map(((right, down)) => (reach * right, reach * down)))
    expect tab.is_visible("Card A") and laid_out(tab) == before and hops_shown(tab) == 40_000
  }

  for far in [(5.0, 0.0), (0.0, -5.0), (-4.0, 4.0)] {
    press_pin(tab, pointer, [far, (0.0, 0.0)])
    expect pin_place(tab, "A") == "translate(70 880)"
    tab.click("Undo")
    expect laid_out(tab) == before
  }
}

test "the arrow keys move a pin off a peg, and onto another" {
  tab = open_tab("/")
  tab.press_in("Pin C", "up")
  expect pin_place(tab, "C") == "translate(800 290)"
  for _ in 0..3 { tab.press("shift+up") }
  for _ in 0..6 { tab.press("shift+left") }
  expect pin_place(tab, "C") == "translate(500 135)"
}

test "a second finger doesn't disturb a drag, and an interrupted touch lets go" {
  tab = open_touch_screen(1280, 800)
  tab.finger_down(sheet(), 800.0, 260.0)
  tab.finger_down(sheet(), 70.0, 840.0, finger: 2)
  tab.finger_move(sheet(), 170.0, 700.0, finger: 2)
  tab.finger_move(sheet(), 700.0, 460.0)
  expect pin_place(tab, "A") == "translate(70 880)" and pin_place(tab, "C") == "translate(700 500)"
  expect tab.count(css(".offered")) == 1
  tab.cancel_touch()
  expect tab.count(css(".offered")) == 0
}

test "a new card's pin goes on a free peg" {
  tab = open_tab("/")
  tab.click("Add a card")
  expect pin_place(tab, "D") == "translate(500 135)"
}

test "with no free peg, new pins stand in a row, and a removed card's place is used again" {
  tab = open_tab("/")
  open_leaf(tab, "Lace")
  for _ in 0..3 { tab.click("Add a card") }
  expect ["E", "F", "G"].map(letter => pin_place(tab, letter))
    == ["translate(150 500)", "translate(250 500)", "translate(350 500)"]

  open_card(tab, "E")
  for (button, open) in [("Remove", "A"), ("Undo", "E"), ("Redo", "A"), ("Add a card", "E")] {
    tab.click(button)
    expect tab.is_visible("Card {open}")
  }

  expect pin_place(tab, "E") == "translate(150 500)"
}
