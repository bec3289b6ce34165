// A sketch that's sent to a friend as a puzzle.
import ./deck { Card, Deck }
import ./deck_code
import ./hop { turn_step }
import ./puzzle { Puzzle }
import ./run { Run }
import ./verdict { Target, hops_in_a_run, pass_mark }

pub type Flaw = dead_end | off_the_sheet | unrepeatable | already_solved

// Why this deck is no puzzle, if that's so. A friend might not match it even with its own cards, or
// might match it without touching theirs.
pub fn flaw_in(deck: Deck) -> Flaw? {
  claim (result == some(:dead_end)) == not deck.dead_ends().is_empty()
  claim (result is none or result == some(:already_solved))
    == (Target.of(deck) is some(target)
      and wins_three_trials(deck, target)
      and wins_every_opening(deck, target))

  // A dare that's sent leaves the friend something to do, and only one that doesn't is too easy.
  claim if result is none or result == some(:already_solved) {
    Target.of(deck) is some(target)
      and trial_run(puzzle_for(deck).dealt, 1) is some(run)
      and target.judge(run).is_match() == (result is not none)
  }

  target = Target.of(deck) else return :dead_end
  if wins_three_trials(deck, target) and wins_every_opening(deck, target) {
    untouched = trial_run(puzzle_for(deck).dealt, 1) else panic("dealt cards have no bans")
    return if target.judge(untouched).is_match() { :already_solved } else { none }
  }

  if target.spots.all(spot => spot.is_on_sheet()) { :unrepeatable } else { :off_the_sheet }
}

// This is all that a link is held to. Asking more of it would break links that are out in the
// world.
fn wins_three_trials(deck: Deck, target: Target) -> Bool {
  claim result == (every seed in 1..=3 {
    trial_run(deck, seed) is some(run) and target.judge(run).is_match()
  })

  for seed in 1..=3 {
    run = trial_run(deck, seed) else return false
    if not target.judge(run).is_match() { return false }
  }

  true
}

// Bans can split a deck in parts that never meet, and then a run draws just the part that it opens
// in. And a deck that only just reaches the pass mark falls short of it on another day.
fn wins_every_opening(deck: Deck, target: Target) -> Bool {
  claim result == (every first in 0..deck.cards.size {
    opening_run(deck, first) is some(run)
      and target.judge(run).accuracy() >= 996
      and target.judge(run).coverage() >= 996
  })

  for first in 0..deck.cards.size {
    verdict = target.judge(opening_run(deck, first) else return false)
    if min(verdict.accuracy(), verdict.coverage()) <= pass_mark { return false }
  }

  true
}

fn trial_run(deck: Deck, seed: Int) -> Run? {
  claim (result is none) == not deck.dead_ends().is_empty()
  claim if result is some(run) { run.cards == deck.cards and run.hops() == 40_000 }

  var run = try Run.of(deck, seed)
  run.hop_until(hops_in_a_run)
  run
}

// The seeds from 0 to 3 are taken by the target and the three trials.
fn opening_run(deck: Deck, first: Size) -> Run? {
  require first < deck.cards.size
  claim (result is none) == not deck.dead_ends().is_empty()
  claim if result is some(run) {
    run.cards == deck.cards and run.hops() == 40_000 and run.footprints[0].card == first
  }

  var run = try Run.opening_with(deck, first, 4 + first)
  run.hop_until(hops_in_a_run)
  run
}

// A code that's cut short between two cards is still a deck, so a link first says how many it has.
pub fn query_for(deck: Deck) -> Text { "cards={deck.cards.size}&dare={deck_code.write(deck)}" }

// The deck in a link, if it's all there, the page's sliders can set it and its own cards can match
// it. Older links have no `size`.
pub fn from_link(code: Str, size: Int? = none) -> Deck? {
  claim if result is some(deck) {
    deck_code.parse(code) == some(deck)
      and (size is none or size == some(deck.cards.size))
      and Target.of(deck) is some(target)
      and wins_three_trials(deck, target)
  }

  // Whatever is fit to send can be opened, and so can an older link that's already solved.
  claim if deck_code.parse(code) is some(deck) and flaw_in(deck) is none | some(:already_solved) {
    result == some(deck)
      or (size is some(sent) and sent != deck.cards.size)
      or (any card in deck.cards { card.turn % 5 != 0 })
  }

  deck = try deck_code.parse(code)
  if size is some(sent) and sent != deck.cards.size { return none }
  if deck.cards.any(card => card.turn % turn_step != 0) { return none }
  if wins_three_trials(deck, try Target.of(deck)) { deck } else { none }
}

// The friend is given the pins, and has to find the hops and the bans.
pub fn puzzle_for(answer: Deck) -> Puzzle {
  claim every card in result.dealt.cards { card.width == :full and not card.is_mirrored }

  var dealt = copy answer
  for at, card in answer.cards {
    invariant every i, it in dealt.cards {
      it.letter == answer.cards[i].letter
        and (i >= at or (it.width == :full and not it.is_mirrored))
    }

    dealt.put(Card { letter: card.letter, pin: card.pin })
  }

  Puzzle { answer, dealt, pegs: answer.cards.map(card => card.pin) }
}
