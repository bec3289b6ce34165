import ./fixtures { fingerprint, run_of, target_of, with_card }
import ./hop { Stride, Width }
import ./verdict { Verdict, hops_in_a_run }

test "a plate's answer matches whatever the flea chooses, and what's dealt doesn't" {
  set_time_limit(2m)
  for plate in Plate.all {
    puzzle = Puzzle.of(plate)
    target = target_of(puzzle.answer)
    expect not target.judge(run_of(puzzle.dealt, hops_in_a_run)).is_match()
    for seed in 1..=5 {
      verdict = target.judge(run_of(puzzle.answer, hops_in_a_run, seed: seed))

      // The pass mark is 995, so this leaves plenty of room for bad luck.
      expect verdict.accuracy() >= 999 and verdict.coverage() >= 999
    }
  }
}

test "every answer can be set with the page's pegs and sliders" {
  for plate in Plate.all {
    puzzle = Puzzle.of(plate)
    expect puzzle.answer.cards.all(card => puzzle.pegs.has(card.pin) and card.turn % 5 == 0)
  }
}

// The cards that are one notch, one mirror or one ban short of this deck's.
fn near_misses(deck: Deck) -> List<Card> {
  var cards = List<Card>()
  for card in deck.cards {
    for step in [-1, 1] {
      cards.push(Card { ..card, turn: card.turn + 5 * step })
      if Stride.all.get(Int(card.stride) + step) is some(stride) {
        cards.push(Card { ..card, stride })
      }

      if Width.all.get(Int(card.width) + step) is some(width) { cards.push(Card { ..card, width }) }
    }

    if card.is_mirrored { cards.push(Card { ..card, is_mirrored: false }) }

    for ban in card.bans {
      cards.push(Card { ..card, bans: card.bans.filter(it => it != ban) })
    }
  }

  cards
}

fn verdict_on(plate: Plate, deck: Deck) -> Verdict {
  target_of(Puzzle.of(plate).answer).judge(run_of(deck, hops_in_a_run))
}

test "a deck that's one notch off isn't a match, unless that only lengthens the spleenwort's stalk" {
  set_time_limit(2m)
  for plate in Plate.all {
    puzzle = Puzzle.of(plate)
    target = target_of(puzzle.answer)
    for card in near_misses(puzzle.answer) {
      verdict = target.judge(run_of(with_card(puzzle.answer, card), hops_in_a_run))
      is_longer_stalk =
        plate == :spleenwort and card.letter == :d and card.stride == :three_quarters
      expect verdict.is_match() == is_longer_stalk
    }
  }
}

test "every plate is dealt at full width and unmirrored, and the last two with their pins right" {
  for plate in Plate.all {
    expect Puzzle.of(plate).dealt.cards.all(card => card.width == :full and not card.is_mirrored)
  }

  coast_pins = pins([(70, 620), (930, 620)])
  spleenwort_pins = pins([(782, 104), (366, 772), (446, 847), (420, 950)])
  expect coast().dealt.cards.map(card => card.pin) == coast_pins
  expect spleenwort().dealt.cards.map(card => card.pin) == spleenwort_pins
}

test "the coast peaks at 500, 372, and is mostly missed with either mirror off" {
  peak = target_of(coast().answer).spots.min_by(spot => spot.y) else panic("it has spots")
  expect peak.distance(Pin { x: 500, y: 372 }.spot()) < 1.0
  answer = coast().answer
  for card in answer.cards {
    expect verdict_on(:coast, with_card(answer, Card { ..card, is_mirrored: false })).accuracy()
      < 200
  }
}

test "the spleenwort's stalk may be mirrored, but about a tenth of it is bare without one" {
  answer = spleenwort().answer
  var deck = with_card(answer, Card { ..answer.cards[3], is_mirrored: true })
  expect verdict_on(:spleenwort, deck).is_match()
  deck.remove(:d)
  expect 850 <= verdict_on(:spleenwort, deck).coverage() <= 920
}

// These were taken before cards had a width or a mirror.
test "the first seven plates keep their pictures" {
  expect Plate.all[..7].map(plate => fingerprint(Puzzle.of(plate).answer)) == [
    "80169218.018 101313678.613",
    "79769349.991 80195252.755",
    "65112768.684 87310386.456",
    "80168875.540 79805062.938",
    "80414410.093 88096907.261",
    "77397085.121 81720740.890",
    "78876566.578 77331210.077",
  ]
}
