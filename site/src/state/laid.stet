// The leaf that's open, and the cards that are laid out on it. Only a var's own file can change it,
// so these two have a file to themselves, and nothing can change them without sweeping the dust.
import router
import ../rules/dare
import ../rules/deck { Deck }
import ../rules/leaf { Leaf, book }
import ./inquest
import ./outing
import ./progress

// The deck in a friend's link.
pub live dared = dare.from_link(router.query("dare") else "", size: router.query("cards")?.to_int())

pub var leaf = first_leaf()
pub var deck = cards_left_on(@leaf)

// Each change is saved as a whole deck, so one that began from older cards would erase newer work.
tested claim if progress.deck_on(@leaf.id()) is some(saved) { @deck == saved }

fn first_leaf() -> Leaf {
  if @dared is some(answer) { return :dare(answer) }
  book.first_where(leaf => leaf.id() == progress.last_open()) else book[0]
}

fn cards_left_on(leaf: Leaf) -> Deck { progress.deck_on(leaf.id()) else leaf.dealt() }

pub fn turn_to(leaf: Leaf) {
  claim outing.run is none and inquest.verdict is none

  @leaf = leaf
  @deck = cards_left_on(leaf)
  progress.keep_open(leaf.id())
  outing.clear()
}

// The dust belongs to the cards that made it, so any change sweeps it away.
pub fn replace_cards(deck: Deck) {
  claim outing.run is none and inquest.verdict is none

  @deck = deck
  progress.keep_deck(@leaf.id(), deck)
  outing.clear()
}

// Lays out the cards that Undo, Redo or another tab has saved on this leaf. Returns false if
// they're on show already. It saves nothing, or it could write over another tab's next change.
pub fn take_saved_cards() -> Bool {
  claim if result { outing.run is none and inquest.verdict is none } else { @deck == old @deck }

  saved = progress.deck_on(@leaf.id()) else return false
  if saved == @deck { return false }
  @deck = saved
  outing.clear()
  true
}
