// What's on the desk: the picture that's wanted, and the player's cards.
import ../rules/plates { Plate }
import ../rules/puzzle { Puzzle }
import ../rules/verdict { Target }

pub var plate = Plate.triangle

pub live puzzle = Puzzle.of(@plate)
pub live target = Target.of(@puzzle.answer)

pub var deck = Puzzle.of(:triangle).dealt
