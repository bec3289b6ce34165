import random
import test_tabs { BrowserTab, open_tab }
import ../helpers { findings, mend_triangle, open_leaf, sheet }

with test_tabs

type Outcome = missed | matched | sketched

fn finish(tab: BrowserTab, outcome: Outcome) {
  match outcome {
    :missed => {}
    :matched => mend_triangle(tab)
    :sketched => open_leaf(tab, "Sketchbook")
  }

  tab.click("Skip to the end")
}

test "wherever the arrow keys go on the sheet, they find what a click there finds" {
  set_time_limit(2m)
  outcome = each(Outcome.all)
  tab = open_tab("/")
  finish(tab, outcome)
  tab.focus(if outcome == :sketched { "Pin D" } else { "Pin C" })
  tab.press("tab")

  var rng = random.new(Int(outcome)), x = 500, y = 500
  var found = List<(Int, Int, List<Text>)>()

  // This goes out of the hole in the triangle's middle, and round through the dust.
  for leg in 0..20 {
    (key, right, down) = [("left", -1, 0), ("down", 0, 1), ("right", 1, 0), ("up", 0, -1)][leg / 5]
    (shift, step) = if rng.below(3) > 0 { ("shift+", 50) } else { ("", 10) }
    tab.press("{shift}{key}")
    x += step * right
    y += step * down
    found.push((x, y, findings(tab)))
  }

  expect Set.of(found.map(it => it.2)).size >= 4
  for (across, down, by_keys) in found {
    tab.point_at(sheet(), F64(across), F64(down))
    tab.pointer_down()
    tab.pointer_up()
    expect findings(tab) == by_keys
  }
}
