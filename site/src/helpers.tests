// Ways to work the page and read it back, which all the page tests share.
import test_tabs { BoundingBox, BrowserTab, TestColor, css, open_blank_tab }

pub fn number_in(text: Str) -> Int {
  text.replace(",", "").words().list().filter_map(word => word.to_int()).first()
    else panic("there's no number in {text}")
}

pub fn hops_shown(tab: BrowserTab) -> Int { number_in(tab.texts(css(".tally b"))[0]) }

// The whole line under the sheet, as in "1 + 0 + 2 = 3 hops".
pub fn tally(tab: BrowserTab) -> Text { tab.texts(css(".tally"))[0] }

pub fn tally_shown(tab: BrowserTab) -> List<Int> { tab.texts(css(".tally span")).map(number_in) }

// Each card as it's read to someone who can't see it.
pub fn cards_shown(tab: BrowserTab) -> List<Text> { tab.texts(css(".face .sr-only")) }

// The turns of the first two cards.
pub fn turns(tab: BrowserTab) -> List<Text> {
  cards_shown(tab)[..2].map(card => card.cut_text("of the way, ").1 else panic("it's {card}"))
}

pub fn counts_shown(tab: BrowserTab) -> List<Int> { tab.texts(css(".face .count")).map(number_in) }

// The cards that can be picked.
pub fn offered(tab: BrowserTab) -> List<Text> { tab.texts(css(".picks button:enabled")) }

// What the report and the sheet say of the footprint that's being looked into.
pub fn findings(tab: BrowserTab) -> List<Text> {
  tab.texts(css(".subject, .trail li, .route text"))
}

// The names on the shelf that have a seal.
pub fn sealed(tab: BrowserTab) -> List<Text> { tab.texts(css("[role=tab]:has(.seal) .name")) }

pub fn open_card(tab: BrowserTab, letter: Str) { tab.click(css("#card-{letter.lower_ascii()}")) }

pub fn toggle_bans(tab: BrowserTab, card: Str, followers: [Str]) {
  open_card(tab, card)
  for next in followers { tab.click("{next} may follow {card}") }
}

// These are written out, so that they check the order of the slider's notches.
const ways: List<Text> = [
  "1/10", "1/6", "1/5", "1/4", "1−1/√2", "1/3", "2/5", "1−1/√3", "1/2", "3/5", "1/φ", "2/3", "3/4",
  "4/5", "9/10",
]

// Sets a card's part of the way, and its turn in degrees clockwise.
pub fn set_hop(tab: BrowserTab, card: Str, way: Str, turn: Int) {
  notch = ways.find(way) else panic("there's no notch for {way}")
  open_card(tab, card)
  tab.type("Part of the way", "{notch}")
  tab.type("Turn", "{turn}")
}

// Width's notches run from 0, which is flat, to 4, which is full.
pub fn set_width(tab: BrowserTab, card: Str, notch: Int) {
  open_card(tab, card)
  tab.type("Width", "{notch}")
}

pub fn toggle_mirror(tab: BrowserTab, card: Str) {
  open_card(tab, card)
  tab.click("Mirror")
}

pub fn sheet() -> Text { css(".sheet > svg") }

// Where a pin stands, as in "translate(500 135)".
pub fn pin_place(tab: BrowserTab, letter: Str) -> Text {
  tab.attribute("Pin {letter}", "transform") else panic("the pin has no place")
}

// The numbers in an element's transform, such as "translate(30 400) rotate(180)".
pub fn transform_of(tab: BrowserTab, selector: Str) -> List<F64> {
  transform = tab.attribute(css(selector), "transform") else panic("{selector} has no transform")
  transform.replace("(", " ").replace(")", " ").words().list().filter_map(word => word.to_float())
}

// Where the flea is, to a thousandth of a unit. On the paper, that's its last footprint.
pub fn flea_place(tab: BrowserTab) -> (F64, F64) {
  [x, y] = transform_of(tab, ".flea").map(number => (1000.0 * number).round() / 1000.0)
    else panic("the flea's place isn't two numbers")
  (x, y)
}

// All that can be changed about the cards.
pub fn laid_out(tab: BrowserTab) -> List<Text> {
  cards_shown(tab) + tab.texts(css(".pin")).map(letter => pin_place(tab, letter))
}

// Takes the pin whose point is at `from` by its head, and lets go with its point at `to`.
pub fn drag_pin(tab: BrowserTab, from: (F64, F64), to: (F64, F64)) {
  tab.point_at(sheet(), from.0, from.1 - 40.0)
  tab.pointer_down()
  tab.point_at(sheet(), to.0, to.1 - 40.0)
  tab.pointer_up()
}

pub fn is_inside(inner: BoundingBox, outer: BoundingBox) -> Bool {
  outer.x <= inner.x
    and inner.x + inner.width <= outer.x + outer.width
    and outer.y <= inner.y
    and inner.y + inner.height <= outer.y + outer.height
}

// The colors that a canvas has within 4 units of a spot on the sheet.
pub fn inks_near(tab: BrowserTab, canvas: Str, x: F64, y: F64) -> List<TestColor> {
  scale = tab.bounding_box(css(canvas)).width / 1000.0
  var inks = List<TestColor>()
  for down in -4..=4 by 4 {
    for right in -4..=4 by 4 {
      color = tab.color_at(css(canvas), (x + F64(right)) * scale, (y + F64(down)) * scale)
      if color.a > 60 { inks.push(color) }
    }
  }

  inks
}

// These are written out, so that they check the page's own colors.
pub table Ink | r: Int | g: Int | b: Int {
  card_a      | 36     | 73     | 155
  card_b      | 29     | 122    | 77
  card_c      | 168    | 100    | 0
  black       | 43     | 38     | 34
  stray_red   | 208    | 33     | 28
  gap_yellow  | 248    | 220    | 115
}

// Whether any of the colors is this ink, give or take the rounding at a dot's soft edge.
pub fn has_ink(colors: [TestColor], ink: Ink) -> Bool {
  colors.any(it => (it.r - ink.r).abs() + (it.g - ink.g).abs() + (it.b - ink.b).abs() < 15)
}

pub fn mend_triangle(tab: BrowserTab) {
  tab.press_in("Pin C", "up")
  for _ in 0..3 { tab.press("shift+up") }
  for _ in 0..6 { tab.press("shift+left") }
}

// Sets the Spleenwort's cards to its answer.
pub fn grow_spleenwort(tab: BrowserTab) {
  for (card, way, turn, width) in [
    ("A", "1/6", 5, 4), ("B", "2/3", -50, 3), ("C", "2/3", 60, 3), ("D", "4/5", 0, 0),
  ] {
    set_width(tab, card, width)
    set_hop(tab, card, way, turn)
  }

  toggle_mirror(tab, "C")
}

pub fn open_leaf(tab: BrowserTab, title: Str) { tab.click(css(".name", text: title)) }

// Opens the page in a browser that has this progress saved.
pub fn open_with_save(saved: Str) -> BrowserTab {
  tab = open_blank_tab()
  tab.store(:local, "flea-progress", saved)
  tab.visit("/")
  tab
}

pub fn open_touch_screen(width: Int, height: Int) -> BrowserTab {
  tab = open_blank_tab()
  tab.add_touch_screen()
  tab.resize(width, height)
  tab.visit("/")
  tab
}

pub fn open_phone() -> BrowserTab { open_touch_screen(390, 750) }
