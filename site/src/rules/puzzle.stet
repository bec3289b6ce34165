// The cards behind each plate.
import ./deck { Card, Deck, Letter }
import ./hop { Stride, Turn }
import ./plates { Plate }
import ./spot { Pin }

// The `answer` draws the target, and the player starts from what's `dealt`. Pins snap to the pegs,
// so that nobody has to find a place to the pixel.
pub data Puzzle { answer: Deck, dealt: Deck, pegs: List<Pin> }

pub fn Puzzle.of(plate: Plate) -> Puzzle {
  match plate {
    :triangle => triangle()
    :snowflake => snowflake()
    :ammonite => ammonite()
    :lace => banning(pins([(70, 70), (930, 70), (930, 930), (70, 930)]), [0])
    :star => banning(pins([(500, 90), (937, 408), (770, 922), (230, 922), (63, 408)]), [1, 4])
    :fern => fern()
    :dragon => dragon()
    :coast => coast()
    :spleenwort => spleenwort()
  }
}

fn triangle() -> Puzzle {
  corners = pins([(70, 880), (930, 880), (500, 135)])
  slipped = Pin { x: 800, y: 300 }
  Puzzle {
    answer: straight(corners, :half),
    dealt: straight([corners[0], corners[1], slipped], :half),
    pegs: corners + pins([(800, 300), (200, 300), (500, 632)]),
  }
}

fn snowflake() -> Puzzle {
  pegs = pins([(500, 70), (872, 285), (872, 715), (500, 930), (128, 715), (128, 285), (500, 500)])
  Puzzle { answer: straight(pegs, :two_thirds), dealt: straight(pegs[..6], :half), pegs }
}

fn ammonite() -> Puzzle {
  pegs = pins([(380, 590), (920, 590)])
  Puzzle {
    answer: deck_of(pegs, [(:tenth, -35), (:three_quarters, 0)]),
    dealt: deck_of(pegs, [(:tenth, 0), (:half, 0)]),
    pegs,
  }
}

fn fern() -> Puzzle {
  pegs = pins([(790, 80), (430, 915), (415, 835)])
  Puzzle {
    answer: deck_of(pegs, [(:sixth, 5), (:two_thirds, -60), (:two_thirds, 55)]),
    dealt: deck_of(pegs, [(:quarter, 0), (:half, -30), (:half, 30)]),
    pegs,
  }
}

fn dragon() -> Puzzle {
  pegs = pins([(260, 600), (608, 484), (840, 600), (550, 310), (550, 600), (724, 716)])
  Puzzle {
    answer: deck_of(pegs[..2], [(:root_two, -45), (:root_two, -135)]),
    dealt: deck_of([pegs[0], pegs[2]], [(:root_two, -20), (:half, 0)]),
    pegs,
  }
}

fn coast() -> Puzzle {
  pegs = pins([(70, 620), (930, 620)])
  var answer = deck_of(pegs, [(:root_three, 150), (:root_three, -150)])
  for card in copy answer.cards { answer.put(Card { ..card, is_mirrored: true }) }
  Puzzle { answer, dealt: straight(pegs, :half), pegs }
}

fn spleenwort() -> Puzzle {
  pegs = pins([(782, 104), (366, 772), (446, 847), (420, 950)])
  var answer =
    deck_of(pegs, [(:sixth, 5), (:two_thirds, -50), (:two_thirds, 60), (:four_fifths, 0)])
  answer.put(Card { ..answer.cards[1], width: :three_quarters })
  answer.put(Card { ..answer.cards[2], width: :three_quarters, is_mirrored: true })
  answer.put(Card { ..answer.cards[3], width: :flat })
  Puzzle {
    answer,
    dealt: deck_of(pegs, [(:quarter, 0), (:half, -30), (:half, 30), (:three_quarters, 0)]),
    pegs,
  }
}

// A ring of pins, in which each card bans those that are the given numbers of steps further round.
fn banning(pegs: [Pin], steps: [Int]) -> Puzzle {
  dealt = straight(pegs, :half)
  var answer = dealt
  for i, card in dealt.cards {
    var banned = copy card
    for step in steps {
      banned.set_allowed(Letter.all[(i + step) % pegs.size], false)
    }

    answer.put(banned)
  }

  Puzzle { answer, dealt, pegs }
}

fn pins(places: [(Int, Int)]) -> List<Pin> { places.map(((x, y)) => Pin { x, y }) }

fn straight(places: [Pin], stride: Stride) -> Deck { deck_of(places, places.map(_ => (stride, 0))) }

fn deck_of(places: [Pin], hops: [(Stride, Int)]) -> Deck {
  var cards = List<Card>()
  for i, (stride, turn) in hops {
    cards.push(Card { letter: Letter.all[i], pin: places[i], stride, turn })
  }

  Deck.of(cards) else panic("a plate has one to seven cards")
}
