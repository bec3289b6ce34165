import test_tabs { BrowserTab, TestFile, css, open_tab, wait }
import ../helpers {
  cards_shown, mend_triangle, open_card, open_leaf, pin_place, sealed, set_width, toggle_bans,
  toggle_mirror,
}
import ../rules/fixtures { triangle_code }

with test_tabs

fn query_in(link: Str) -> Text { link.cut('?').1 else panic("{link} has no query") }

// Dares a friend to match the open sketch, and returns what follows the "?" in the link.
fn send_dare(sender: BrowserTab) -> Text {
  sender.click("Dare a friend to match it")
  query_in(sender.copied() else panic("no link was copied"))
}

fn open_as_friend(query: Str) -> BrowserTab { open_tab("/?{query}", browser: "friend") }

test "a dare's link gives a friend a puzzle that the sender's cards solve" {
  sender = open_tab("/")
  open_leaf(sender, "Sketchbook")
  sender.press_in("Pin A", "shift+down")

  friend = open_as_friend(send_dare(sender))
  expect friend.is_visible("The Dare") and pin_place(friend, "A") == "translate(500 150)"
  expect cards_shown(friend).all(card => card.ends_with("1/2 of the way, no turn"))
  friend.click("Skip to the end")
  expect friend.is_visible("Not yet")

  friend.type("Part of the way", "12")
  friend.click("Same hop for all")
  open_card(friend, "D")
  friend.type("Part of the way", "2")
  friend.type("Turn", "20")
  friend.click("Skip to the end")
  expect friend.is_visible("A match!")

  // The friend's own sketchbook is as it was.
  open_leaf(friend, "Sketchbook")
  expect pin_place(friend, "A") == "translate(500 100)"
}

type RefusingCopier {}

RefusingCopier is Copier {
  fn put(self, _text: Str) -> Copier.put { :refused }
}

test "if the clipboard refuses, the same link is shown, and opens the dare"
    with Copier = RefusingCopier {} {
  sender = open_tab("/")
  open_leaf(sender, "Sketchbook")
  sender.click("Dare a friend to match it")
  link = sender.value("Copy this link")
  expect Copier.put.calls.map(call => call.args.text) == [link]
  expect sender.count(css(".toast")) == 0

  friend = open_as_friend(query_in(link))
  expect friend.is_visible("The Dare") and friend.count(css(".pin")) == 4
  for letter in ["A", "B", "C", "D"] {
    expect pin_place(friend, letter) == pin_place(sender, letter)
  }
}

test "a sketch with a dead end isn't sent" {
  tab = open_tab("/")
  open_leaf(tab, "Sketchbook")
  toggle_bans(tab, "A", ["A", "B", "C", "D"])
  tab.click("Dare a friend to match it")
  expect tab.has_text(css(".toast"), "One card is a dead end") and tab.copied() is none
}

test "a sketch that draws a different picture each time isn't sent" {
  tab = open_tab("/")
  open_leaf(tab, "Sketchbook")
  tab.click("Same hop for all")
  letters = ["A", "B", "C", "D"]
  for card in letters { toggle_bans(tab, card, letters.filter(next => next != card)) }
  tab.click("Dare a friend to match it")
  expect tab.has_text(css(".toast"), "a different picture each time") and tab.copied() is none
}

const too_easy = "Your friend's cards would match this as they're dealt. Make it harder first."

test "a sketch whose cards are those that the friend would be dealt isn't sent" {
  tab = open_tab("/")
  open_leaf(tab, "Sketchbook")
  open_card(tab, "D")
  tab.click("Remove")
  tab.type("Part of the way", "8")
  tab.click("Same hop for all")
  expect cards_shown(tab) == ["A", "B", "C"].map(it => "Card {it}: 1/2 of the way, no turn")
  tab.click("Dare a friend to match it")
  expect tab.copied() is none and tab.has_text(css(".toast"), too_easy)
}

fn is_match_at_the_end(tab: BrowserTab) -> Bool {
  tab.click("Skip to the end")
  expect tab.is_visible("A match!") != tab.is_visible("Not yet")
  tab.is_visible("A match!")
}

test "a dare carries a mirror and a width, and the friend has to find both" {
  set_time_limit(2m)
  sender = open_tab("/")
  open_leaf(sender, "Sketchbook")
  open_card(sender, "D")
  sender.click("Remove")
  sender.type("Part of the way", "8")
  sender.click("Same hop for all")
  toggle_mirror(sender, "A")
  set_width(sender, "B", 2)

  friend = open_as_friend(send_dare(sender))
  expect cards_shown(friend) == ["A", "B", "C"].map(it => "Card {it}: 1/2 of the way, no turn")
  friend.click("Hint")
  expect friend.has_text(css("details"), "Card A: 1/2 of the way, no turn, mirrored.")
  toggle_mirror(friend, "A")
  expect not is_match_at_the_end(friend)
  set_width(friend, "B", 2)
  expect is_match_at_the_end(friend)
  toggle_mirror(friend, "A")
  expect not is_match_at_the_end(friend)
}

test "a sketch of one card, which any hop would match, isn't sent" {
  tab = open_tab("/")
  open_leaf(tab, "Sketchbook")
  for _ in 0..3 { tab.click("Remove") }
  expect cards_shown(tab) == ["Card D: 1/5 of the way, 20° clockwise"]
  tab.click("Dare a friend to match it")
  expect tab.copied() is none and tab.has_text(css(".toast"), too_easy)
}

test "a broken link says so, and opens the first plate" {
  tab = open_tab("/?dare=000800460370")
  expect tab.has_text(css(".toast"), "That link isn't a puzzle.") and tab.is_visible("The Triangle")
  expect open_tab("/").count(css(".toast")) == 0
}

// What follows the "?" in a link to the first sketch.
fn query_of_a_dare() -> Text {
  sender = open_tab("/", browser: "sender")
  open_leaf(sender, "Sketchbook")
  send_dare(sender)
}

test "a link that has lost its last card says so" {
  query = query_of_a_dare()
  tab = open_tab("/?{query[..query.size - 18]}")
  expect tab.has_text(css(".toast"), "It may have been cut short")
    and tab.is_visible("The Triangle")
}

test "wherever its cards are cut short, a link says so and opens no puzzle" {
  set_time_limit(3m)
  query = query_of_a_dare()
  tab = open_tab("/?{query}")
  expect tab.is_visible("The Dare") and tab.count(css(".toast")) == 0

  // Each of the four cards takes 18 characters, so this cuts both between the cards and within
  // them.
  for lost in 6..=4 * 18 by 6 {
    tab.visit("/?{query[..query.size - lost]}")
    expect tab.count(css(".toast"), showing: "cut short") == 1 and not tab.is_visible("The Dare")
  }
}

test "an older link, which doesn't say how many cards it has, still opens" {
  tab = open_tab("/?dare={triangle_code}")
  expect tab.is_visible("The Dare") and cards_shown(tab).size == 3
}

// Presses Save the picture, and returns the file.
fn saved_picture(tab: BrowserTab) -> TestFile {
  tab.click("Save the picture")
  wait(2s)
  [file] = tab.downloads() else panic("there should be one download")
  file
}

test "a matched picture can be saved" {
  tab = open_tab("/")
  mend_triangle(tab)
  tab.click("Skip to the end")
  file = saved_picture(tab)
  expect file.name == "flea-triangle.png" and file.body[1..4] == "PNG".bytes
  expect file.body.size > 50_000
}

test "a miss can't be saved as a picture, and a sketch can once its run has ended" {
  tab = open_tab("/")
  tab.click("Skip to the end")
  expect tab.is_visible("Not yet") and not tab.is_visible("Save the picture")
  open_leaf(tab, "Sketchbook")
  for button in ["One hop", "Skip to the end"] {
    expect not tab.is_visible("Save the picture")
    tab.click(button)
  }

  expect saved_picture(tab).name == "flea-sketchbook.png" and sealed(tab) == []
}

test "a matched dare is sealed and can be saved, leads nowhere, and is gone without its link" {
  set_time_limit(2m)
  tab = open_tab("/?cards=3&dare={triangle_code}")
  expect is_match_at_the_end(tab) and tab.has_text(css(".moral"), "You've read a flea's mind.")
  expect tab.texts(css(".report button")) == ["Save the picture"]
  expect saved_picture(tab).name == "flea-dare.png" and sealed(tab) == ["Dare"]
  tab.reload()
  expect sealed(tab) == ["Dare"]

  tab.visit("/")
  expect tab.is_visible("The Triangle") and sealed(tab) == []
  expect not tab.texts(css(".name")).has("Dare")
}
