import test_tabs { BrowserTab, css, open_tab }
import ../helpers { hops_shown, laid_out, open_card, open_phone, pin_place }

with test_tabs

type Pointer = mouse | finger

// Presses on the head of pin A, at (70, 860), goes by way of these offsets in pixels, and lets go.
fn press_pin(tab: BrowserTab, pointer: Pointer, path: [(F64, F64)]) {
  paper = css(".sheet")
  width = tab.bounding_box(paper).width
  (x, y) = ((0.07 * width).round(), (0.82 * width).round())
  match pointer {
    :mouse => {
      tab.point_at(paper, x, y)
      tab.pointer_down()
      for (right, down) in path { tab.point_at(paper, x + right, y + down) }
      tab.pointer_up()
    }
    :finger => {
      tab.finger_down(paper, x, y)
      for (right, down) in path { tab.finger_move(paper, x + right, y + down) }
      tab.finger_up()
    }
  }
}

test "on any screen, a press is a tap until it's 5 pixels from where it began, and then a drag" {
  set_time_limit(3m)
  (pointer, width) = (each(Pointer.all), each(390, 1280))
  tab = if pointer == :finger { open_phone() } else { open_tab("/") }
  tab.resize(width, 1400)

  // This is within reach of the peg at (70, 880), so the least drag would move it.
  for _ in 0..2 { tab.press_in("Pin A", "up") }
  before = laid_out(tab)
  tab.click("Skip to the end")
  ways = [(1.0, 0.0), (0.0, 1.0), (-1.0, 0.0), (0.0, -1.0), (0.6, -0.8), (-0.8, 0.6)]
  for reach in [1.0, 4.9] {
    open_card(tab, "B")
    press_pin(tab, pointer, ways.map(((right, down)) => (reach * right, reach * down)))
    expect tab.is_visible("Card A") and laid_out(tab) == before and hops_shown(tab) == 40_000
  }

  for far in [(5.0, 0.0), (0.0, -5.0), (-4.0, 4.0)] {
    press_pin(tab, pointer, [far, (0.0, 0.0)])
    expect pin_place(tab, "A") == "translate(70 880)"
    tab.click("Undo")
    expect laid_out(tab) == before
  }
}
