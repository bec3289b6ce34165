// What's kept between visits.
import json { Json }
import storage
import ../rules/deck { Deck }
import ../rules/deck_code
import ../rules/history { History }
import ../rules/verdict { Verdict }
import ./desk

// `decks` has the code of the cards last left on each leaf, by the leaf's name, and `histories`
// has its steps. `matched` has the seals that an older page saved, and is never added to.
data Progress {
  open: Text = "",
  decks: Map<Text, Text> = Map(),
  histories: Map<Text, History> = Map(),
  matched: List<Text> = [],
}

Progress is Json

live saved = storage.slot("flea-progress", Progress {}, on.outside_change: desk.catch_up())

// The names of the leaves that have been matched.
data Seals { matched: List<Text> = [] }
Seals is Json

// A run ends by itself, perhaps while another window is saving each move of a drag. A slot is saved
// whole, so the two mustn't share one.
live seals = storage.slot("flea-seals", Seals {})

pub fn last_open() -> Text { @saved.value.open }

pub fn keep_open(name: Str) { @saved.change(it => it.open = copy name) }

pub fn deck_on(name: Str) -> Deck? { deck_code.parse(try @saved.value.decks.get(name)) }

pub fn keep_deck(name: Str, deck: Deck) {
  code = deck_code.write(deck)
  @saved.change(it => it.decks[name] = copy code)
}

pub fn can_undo(name: Str, shown: Deck) -> Bool {
  @saved.value.histories.get(name)?.can_undo(deck_code.write(shown)) else false
}

pub fn can_redo(name: Str, shown: Deck) -> Bool {
  @saved.value.histories.get(name)?.can_redo(deck_code.write(shown)) else false
}

pub fn begin_step(name: Str, shown: Deck) {
  @saved.change(it => it.revise(name, shown, :begin_step))
}

pub fn undo(name: Str, shown: Deck) { @saved.change(it => it.revise(name, shown, :undo)) }

pub fn redo(name: Str, shown: Deck) { @saved.change(it => it.revise(name, shown, :redo)) }

type Revision = begin_step | undo | redo

// This goes by what's saved, since another tab may have got further than this one has heard. The
// cards on show stand in for any that are missing or can't be read.
fn Progress.revise(edit self, name: Str, shown: Deck, revision: Revision) {
  claim every other: Text {
    other == name
      or (@decks.get(other) == (old @decks).get(other)
        and @histories.get(other) == (old @histories).get(other))
  }

  var cards = deck_code.write(shown)
  if @decks.get(name) is some(code) and is_deck(code) { cards = code }
  edit history = @histories.get_or_insert(name, History { start: cards })
  if not is_readable(history) { history = History { start: cards } }
  match revision {
    :begin_step => history.begin_step(cards)
    :undo => history.undo(edit cards)
    :redo => history.redo(edit cards)
  }

  @decks[name] = cards
}

fn is_deck(code: Text) -> Bool { deck_code.parse(code) is not none }

fn is_readable(history: History) -> Bool {
  history.past.all(is_deck) and is_deck(history.start) and history.future.all(is_deck)
}

pub fn is_matched(name: Str) -> Bool {
  @seals.value.matched.has(name) or @saved.value.matched.has(name)
}

// Every caller has to show a verdict that's a match, so nothing else can seal a plate.
pub fn keep_matched(name: Str, verdict: Verdict) {
  proved require verdict.is_match()

  @seals.change(it => if not it.matched.has(name) { it.matched.push(name) })
}
