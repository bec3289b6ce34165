// The cards behind each plate.
import ./building { alike, deck_of, with_ring_bans }
import ./deck { Card, Deck }
import ./plates { Plate }
import ./spot { Pin }

// The `answer` draws the target, and the player starts from what's `dealt`. Pins snap to the pegs,
// so that nobody has to find a place to the pixel.
pub data Puzzle { answer: Deck, dealt: Deck, pegs: List<Pin> }

pub fn Puzzle.of(plate: Plate) -> Puzzle {
  match plate {
    :triangle => triangle()
    :snowflake => snowflake()
    :ammonite => ammonite()
    :lace => lace()
    :star => star()
    :fern => fern()
    :dragon => dragon()
    :coast => coast()
    :spleenwort => spleenwort()
  }
}

fn triangle() -> Puzzle {
  corners = pins([(70, 880), (930, 880), (500, 135)])
  slipped = Pin { x: 800, y: 300 }
  Puzzle {
    answer: deck_of(alike(corners, :half)),
    dealt: deck_of(alike([corners[0], corners[1], slipped], :half)),
    pegs: corners + pins([(800, 300), (200, 300), (500, 632)]),
  }
}

fn snowflake() -> Puzzle {
  pegs = pins([(500, 70), (872, 285), (872, 715), (500, 930), (128, 715), (128, 285), (500, 500)])
  Puzzle {
    answer: deck_of(alike(pegs, :two_thirds)),
    dealt: deck_of(alike(pegs[..6], :half)),
    pegs,
  }
}

fn ammonite() -> Puzzle {
  pegs = pins([(380, 590), (920, 590)])
  Puzzle {
    answer: deck_of([
      Card { letter: :a, pin: pegs[0], stride: :tenth, turn: -35 },
      Card { letter: :b, pin: pegs[1], stride: :three_quarters },
    ]),
    dealt: deck_of([
      Card { letter: :a, pin: pegs[0], stride: :tenth },
      Card { letter: :b, pin: pegs[1], stride: :half },
    ]),
    pegs,
  }
}

fn lace() -> Puzzle {
  pegs = pins([(70, 70), (930, 70), (930, 930), (70, 930)])
  cards = alike(pegs, :half)
  Puzzle { answer: deck_of(with_ring_bans(cards, [0])), dealt: deck_of(cards), pegs }
}

fn star() -> Puzzle {
  pegs = pins([(500, 90), (937, 408), (770, 922), (230, 922), (63, 408)])
  cards = alike(pegs, :half)
  Puzzle { answer: deck_of(with_ring_bans(cards, [1, 4])), dealt: deck_of(cards), pegs }
}

fn fern() -> Puzzle {
  pegs = pins([(790, 80), (430, 915), (415, 835)])
  Puzzle {
    answer: deck_of([
      Card { letter: :a, pin: pegs[0], stride: :sixth, turn: 5 },
      Card { letter: :b, pin: pegs[1], stride: :two_thirds, turn: -60 },
      Card { letter: :c, pin: pegs[2], stride: :two_thirds, turn: 55 },
    ]),
    dealt: deck_of([
      Card { letter: :a, pin: pegs[0], stride: :quarter },
      Card { letter: :b, pin: pegs[1], stride: :half, turn: -30 },
      Card { letter: :c, pin: pegs[2], stride: :half, turn: 30 },
    ]),
    pegs,
  }
}

fn dragon() -> Puzzle {
  pegs = pins([(260, 600), (608, 484), (840, 600), (550, 310), (550, 600), (724, 716)])
  Puzzle {
    answer: deck_of([
      Card { letter: :a, pin: pegs[0], stride: :root_two, turn: -45 },
      Card { letter: :b, pin: pegs[1], stride: :root_two, turn: -135 },
    ]),
    dealt: deck_of([
      Card { letter: :a, pin: pegs[0], stride: :root_two, turn: -20 },
      Card { letter: :b, pin: pegs[2], stride: :half },
    ]),
    pegs,
  }
}

fn coast() -> Puzzle {
  pegs = pins([(70, 620), (930, 620)])
  Puzzle {
    answer: deck_of([
      Card { letter: :a, pin: pegs[0], stride: :root_three, turn: 150, is_mirrored: true },
      Card { letter: :b, pin: pegs[1], stride: :root_three, turn: -150, is_mirrored: true },
    ]),
    dealt: deck_of(alike(pegs, :half)),
    pegs,
  }
}

fn spleenwort() -> Puzzle {
  pegs = pins([(782, 104), (366, 772), (446, 847), (420, 950)])
  Puzzle {
    answer: deck_of([
      Card { letter: :a, pin: pegs[0], stride: :sixth, turn: 5 },
      Card { letter: :b, pin: pegs[1], stride: :two_thirds, turn: -50, width: :three_quarters },
      Card {
        letter: :c,
        pin: pegs[2],
        stride: :two_thirds,
        turn: 60,
        width: :three_quarters,
        is_mirrored: true,
      },
      Card { letter: :d, pin: pegs[3], stride: :four_fifths, width: :flat },
    ]),
    dealt: deck_of([
      Card { letter: :a, pin: pegs[0], stride: :quarter },
      Card { letter: :b, pin: pegs[1], stride: :half, turn: -30 },
      Card { letter: :c, pin: pegs[2], stride: :half, turn: 30 },
      Card { letter: :d, pin: pegs[3], stride: :three_quarters },
    ]),
    pegs,
  }
}

fn pins(places: [(Int, Int)]) -> List<Pin> { places.map(((x, y)) => Pin { x, y }) }
