// What's on the desk: the picture that's wanted, and the player's cards.
import router
import ../rules/deck { Card, Deck, Letter }
import ../rules/leaf { Leaf, book }
import ../rules/pegs { free_place }
import ../rules/sketch
import ../rules/spot { Pin }
import ../rules/verdict { Target }
import ./laid
import ./progress

// A friend's link adds a leaf to the book, and opens it.
pub live is_link_broken = router.query("dare") is not none and laid.dared is none
pub live leaves = if laid.dared is some(answer) { book + [Leaf.dare(answer)] } else { book }

pub live leaf = laid.leaf

pub live peg_places = @leaf.pegs()
pub live target = if @leaf.puzzle() is some(puzzle) { Target.of(puzzle.answer) } else { none }

pub live deck = laid.deck

pub live can_undo = progress.can_undo(@leaf.id(), @deck)
pub live can_redo = progress.can_redo(@leaf.id(), @deck)

// A drag makes many small changes, which are undone as one.
var is_adjusting = false

var chosen = Letter.a
pub var shows_tracing = true

// The card that's open for editing.
pub live selected = @deck.card(@chosen) else @deck.cards[0]
pub live dead_end_letters = @deck.dead_end_letters()

// Every card that has no successor is flagged, and no other.
tested claim every card in @deck.cards {
  @dead_end_letters.has(card.letter) == (every next in @deck.cards { card.bans.has(next.letter) })
}

pub fn open(leaf: Leaf) {
  if leaf == @leaf { return }
  laid.turn_to(leaf)
  @chosen = :a
  finish_adjusting()
}

// Lays out what's saved for this leaf. A gesture that goes on from other cards is a new step.
pub fn catch_up() {
  if laid.take_saved_cards() { finish_adjusting() }
}

pub fn select(letter: Letter) { @chosen = letter }

pub fn set_tracing(is_shown: Bool) { @shows_tracing = is_shown }

// Changes a card as part of a gesture, which lasts until `finish_adjusting`.
pub fn adjust(card: Card) {
  if @deck.card(card.letter) == some(card) { return }
  if not @is_adjusting { progress.begin_step(@leaf.id(), @deck) }
  @is_adjusting = true
  var changed = copy @deck
  changed.put(card)
  laid.replace_cards(changed)
}

pub fn finish_adjusting() { @is_adjusting = false }

pub fn move_pin(letter: Letter, pin: Pin) {
  card = @deck.card(letter) else return
  adjust(Card { ..card, pin })
}

pub fn set_allowed(next: Letter, is_allowed: Bool) {
  var card = copy @selected
  card.set_allowed(next, is_allowed)
  change(it => it.put(card))
}

pub fn set_mirrored(is_mirrored: Bool) { change(it => it.put(Card { ..@selected, is_mirrored })) }

pub fn copy_hop_to_all() { change(it => it.copy_hop(@selected)) }

pub fn add_card() {
  pin = free_place(@deck, @peg_places)
  change(it => if it.add(@selected, pin) is some(letter) { select(letter) })
}

pub fn remove_card() { change(it => it.remove(@selected.letter)) }

pub fn deal_surprise() {
  surprise = sketch.surprise(Random.below(1_000_000_000))
  change(it => it = copy surprise)
}

pub fn deal_again() { change(it => it = @leaf.dealt()) }

pub fn undo() {
  if @can_undo { progress.undo(@leaf.id(), @deck) }
  catch_up()
}

pub fn redo() {
  if @can_redo { progress.redo(@leaf.id(), @deck) }
  catch_up()
}

// Makes a change that's one step to undo.
fn change(make_change: fn(edit Deck)) {
  var changed = copy @deck
  make_change(edit changed)
  if changed == @deck { return }
  finish_adjusting()
  progress.begin_step(@leaf.id(), @deck)
  laid.replace_cards(changed)
}
