// Ways to read the page back, which all the page tests share.
import test_tabs { BrowserTab, css }

pub fn number_in(text: Str) -> Int {
  text.replace(",", "").words().list().filter_map(word => word.to_int()).first()
    else panic("there's no number in {text}")
}

pub fn hops_shown(tab: BrowserTab) -> Int { number_in(tab.texts(css(".tally b"))[0]) }

pub fn tally_shown(tab: BrowserTab) -> List<Int> { tab.texts(css(".tally span")).map(number_in) }

// Each card as it's read to someone who can't see it.
pub fn cards_shown(tab: BrowserTab) -> List<Text> { tab.texts(css(".face .sr-only")) }

pub fn counts_shown(tab: BrowserTab) -> List<Int> { tab.texts(css(".face .count")).map(number_in) }

pub fn open_card(tab: BrowserTab, letter: Str) { tab.click(css("#card-{letter.lower_ascii()}")) }

pub fn toggle_bans(tab: BrowserTab, card: Str, followers: [Str]) {
  open_card(tab, card)
  for next in followers { tab.click("{next} may follow {card}") }
}
