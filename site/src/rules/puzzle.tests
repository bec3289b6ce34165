import ./run { run_of }
import ./verdict { Target, Verdict, hops_in_a_run }

fn target_of(puzzle: Puzzle) -> Target { Target.of(puzzle.answer) else panic("it has a dead end") }

test "a plate's answer matches whatever the flea chooses, and what's dealt doesn't" {
  set_time_limit(2m)
  for plate in Plate.all {
    puzzle = Puzzle.of(plate)
    target = target_of(puzzle)
    expect not target.judge(run_of(puzzle.dealt, hops_in_a_run)).is_match()
    for seed in 1..=5 {
      verdict = target.judge(run_of(puzzle.answer, hops_in_a_run, seed: seed))

      // The pass mark is 995, so this leaves plenty of room for bad luck.
      expect verdict.accuracy() >= 999 and verdict.coverage() >= 999
    }
  }
}

test "every answer can be set with the page's pegs and sliders" {
  for plate in Plate.all {
    puzzle = Puzzle.of(plate)
    expect puzzle.answer.cards.all(card => puzzle.pegs.has(card.pin) and card.turn % 5 == 0)
  }
}

// The decks that are one notch or one ban away from this one.
fn near_misses(deck: Deck) -> List<Deck> {
  var cards = List<Card>()
  for card in deck.cards {
    for step in [-1, 1] {
      cards.push(Card { ..card, turn: card.turn + 5 * step })
      if Stride.all.get(Int(card.stride) + step) is some(stride) {
        cards.push(Card { ..card, stride })
      }
    }

    for ban in card.bans {
      cards.push(Card { ..card, bans: card.bans.filter(it => it != ban) })
    }
  }

  cards.map(card => {
    var changed = deck
    changed.put(card)
    changed
  })
}

test "a deck that's one notch off isn't a match" {
  set_time_limit(2m)
  for plate in Plate.all {
    puzzle = Puzzle.of(plate)
    target = target_of(puzzle)
    for deck in near_misses(puzzle.answer) {
      expect not target.judge(run_of(deck, hops_in_a_run)).is_match()
    }
  }
}
