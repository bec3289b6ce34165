// What's kept between visits.
import json { Json }
import storage
import ../rules/deck { Deck }
import ../rules/deck_code
import ../rules/verdict { Verdict }
import ./desk

// `decks` has the code of the cards last left on each leaf, by the leaf's name.
data Progress { open: Text = "", decks: Map<Text, Text> = Map(), matched: List<Text> = [] }
Progress is Json

live saved = storage.slot("flea-progress", Progress {}, on.outside_change: desk.catch_up())

pub fn last_open() -> Text { @saved.value.open }

pub fn keep_open(name: Str) { @saved.change(it => it.open = copy name) }

pub fn deck_on(name: Str) -> Deck? { deck_code.parse(try @saved.value.decks.get(name)) }

pub fn keep_deck(name: Str, deck: Deck) {
  code = deck_code.write(deck)
  @saved.change(it => it.decks[name] = copy code)
}

pub fn is_matched(name: Str) -> Bool { @saved.value.matched.has(name) }

// Every caller has to show a verdict that's a match, so nothing else can seal a plate.
pub fn keep_matched(name: Str, verdict: Verdict) {
  proved require verdict.is_match()

  @saved.change(it => if not it.matched.has(name) { it.matched.push(name) })
}
