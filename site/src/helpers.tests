// Ways to read the page back, which all the page tests share.
import test_tabs { BrowserTab, css }

pub fn number_in(text: Str) -> Int {
  text.replace(",", "").words().list().filter_map(word => word.to_int()).first()
    else panic("there's no number in {text}")
}

pub fn hops_shown(tab: BrowserTab) -> Int { number_in(tab.texts(css(".tally b"))[0]) }

pub fn tally_shown(tab: BrowserTab) -> List<Int> { tab.texts(css(".tally span")).map(number_in) }
