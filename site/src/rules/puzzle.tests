import ./run { run_of }
import ./verdict { Target, Verdict, hops_in_a_run }

fn target_of(puzzle: Puzzle) -> Target { Target.of(puzzle.answer) else panic("it has a dead end") }

test "a plate's answer matches whatever the flea chooses, and what's dealt doesn't" {
  set_time_limit(2m)
  for plate in Plate.all {
    puzzle = Puzzle.of(plate)
    target = target_of(puzzle)
    expect not target.judge(run_of(puzzle.dealt, hops_in_a_run)).is_match()
    for seed in 1..=5 {
      verdict = target.judge(run_of(puzzle.answer, hops_in_a_run, seed: seed))

      // The pass mark is 995, so this leaves plenty of room for bad luck.
      expect verdict.accuracy() >= 999 and verdict.coverage() >= 999
    }
  }
}

test "every answer can be set with the page's pegs and sliders" {
  for plate in Plate.all {
    puzzle = Puzzle.of(plate)
    expect puzzle.answer.cards.all(card => puzzle.pegs.has(card.pin) and card.turn % 5 == 0)
  }
}

// The decks that are one notch or one ban away from this one.
fn near_misses(deck: Deck) -> List<Deck> {
  var cards = List<Card>()
  for card in deck.cards {
    for step in [-1, 1] {
      cards.push(Card { ..card, turn: card.turn + 5 * step })
      if Stride.all.get(Int(card.stride) + step) is some(stride) {
        cards.push(Card { ..card, stride })
      }
    }

    for ban in card.bans {
      cards.push(Card { ..card, bans: card.bans.filter(it => it != ban) })
    }
  }

  cards.map(card => {
    var changed = deck
    changed.put(card)
    changed
  })
}

test "a deck that's one notch off isn't a match" {
  set_time_limit(2m)
  for plate in Plate.all {
    puzzle = Puzzle.of(plate)
    target = target_of(puzzle)
    for deck in near_misses(puzzle.answer) {
      expect not target.judge(run_of(deck, hops_in_a_run)).is_match()
    }
  }
}

// Sums that change if any spot of the deck's target moves, or any card is drawn out of turn.
pub fn fingerprint(deck: Deck) -> Text {
  var across = 0.0, down = 0.0
  for i, spot in (Target.of(deck) else panic("it has a dead end")).spots {
    across += F64(1 + i % 7) * spot.x
    down += F64(1 + i % 7) * spot.y
  }

  "{across.to_fixed(3)} {down.to_fixed(3)}"
}

// These were taken before cards had a width or a mirror.
test "the first seven plates keep their pictures" {
  expect Plate.all[..7].map(plate => fingerprint(Puzzle.of(plate).answer)) == [
    "80169218.018 101313678.613",
    "79769349.991 80195252.755",
    "65112768.684 87310386.456",
    "80168875.540 79805062.938",
    "80414410.093 88096907.261",
    "77397085.121 81720740.890",
    "78876566.578 77331210.077",
  ]
}
