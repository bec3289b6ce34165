// What's on the desk: the picture that's wanted, and the player's cards.
import ../rules/deck { Card, Deck, Letter }
import ../rules/pegs { free_place }
import ../rules/plates { Plate }
import ../rules/puzzle { Puzzle }
import ../rules/spot { Pin }
import ../rules/verdict { Target }
import ./outing
import ./progress

pub var plate = Plate.from_name(progress.last_open()) else :triangle

pub live puzzle = Puzzle.of(@plate)
pub live target = Target.of(@puzzle.answer)

pub var deck = progress.deck_on(@plate.name) else @puzzle.dealt

var chosen = Letter.a
pub var shows_tracing = true

// The card that's open for editing.
pub live selected = @deck.card(@chosen) else @deck.cards[0]
pub live dead_ends = @deck.dead_ends().map(card => card.letter)

// Turns to another plate, with the cards that were last left on it.
pub fn open(plate: Plate) {
  if plate == @plate { return }
  @plate = plate
  @deck = progress.deck_on(plate.name) else @puzzle.dealt
  @chosen = :a
  outing.clear()
  progress.keep_open(plate.name)
}

pub fn select(letter: Letter) { @chosen = letter }

pub fn set_tracing(is_shown: Bool) { @shows_tracing = is_shown }

pub fn put_card(card: Card) { change(it => it.put(card)) }

pub fn move_pin(letter: Letter, pin: Pin) {
  card = @deck.card(letter) else return
  put_card(Card { ..card, pin })
}

pub fn set_allowed(next: Letter, is_allowed: Bool) {
  var card = copy @selected
  card.set_allowed(next, is_allowed)
  put_card(card)
}

pub fn copy_hop_to_all() { change(it => it.copy_hop(@selected)) }

pub fn add_card() {
  pin = free_place(@deck, @puzzle.pegs)
  change(it => if it.add(@selected, pin) is some(letter) { select(letter) })
}

pub fn remove_card() { change(it => it.remove(@selected.letter)) }

// Every change to the cards comes through here. The dust belongs to the cards that made it, so it's
// swept away.
fn change(make_change: fn(edit Deck)) {
  var changed = copy @deck
  make_change(edit changed)
  if changed == @deck { return }
  @deck = changed
  outing.clear()
  progress.keep_deck(@plate.name, @deck)
}
