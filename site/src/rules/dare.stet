// A sketch that's sent to a friend as a puzzle.
import ./deck { Card, Deck }
import ./deck_code
import ./puzzle { Puzzle }
import ./run { Run }
import ./verdict { Target, hops_in_a_run }

pub type Flaw = dead_end | off_the_sheet | unrepeatable

// Why nobody could solve this deck as a puzzle, if that's so.
pub fn flaw_in(deck: Deck) -> Flaw? {
  claim (result == some(:dead_end)) == not deck.dead_ends().is_empty()
  claim (result is none)
    == (Target.of(deck) is some(target)
      and (every seed in 1..=3 {
        trial_run(deck, seed) is some(run) and target.judge(run).is_match()
      }))

  target = Target.of(deck) else return :dead_end

  // Bans can split a deck in parts that never meet, and then each run draws just one of them.
  for seed in 1..=3 {
    run = trial_run(deck, seed) else return :dead_end
    if target.judge(run).is_match() { continue }
    return if target.spots.all(spot => spot.is_on_sheet()) { :unrepeatable } else { :off_the_sheet }
  }

  none
}

fn trial_run(deck: Deck, seed: Int) -> Run? {
  claim (result is none) == not deck.dead_ends().is_empty()
  claim if result is some(run) { run.cards == deck.cards and run.hops() == 40_000 }

  var run = try Run.of(deck, seed)
  run.hop_until(hops_in_a_run)
  run
}

// The deck in a link, if it's a fair puzzle.
pub fn from_link(code: Str) -> Deck? {
  claim if result is some(deck) {
    deck_code.parse(code) == some(deck) and flaw_in(deck) is none
  }

  deck = try deck_code.parse(code)
  if deck.cards.all(card => card.turn % 5 == 0) and flaw_in(deck) is none { deck } else { none }
}

// The friend is given the pins, and has to find the hops and the bans.
pub fn puzzle_for(answer: Deck) -> Puzzle {
  var dealt = copy answer
  for card in answer.cards { dealt.put(Card { letter: card.letter, pin: card.pin }) }
  Puzzle { answer, dealt, pegs: answer.cards.map(card => card.pin) }
}
