// A leaf is anything that can lie open on the desk.
import ./dare
import ./deck { Deck }
import ./deck_code
import ./plates { Plate }
import ./puzzle { Puzzle }
import ./sketch
import ./spot { Pin }
import ./wording { card_in_words }

pub type Leaf = plate(Plate) | sketchbook | dare(answer: Deck)

pub const book: List<Leaf> = Plate.all.map(plate => Leaf.plate(plate)) + [Leaf.sketchbook]

// The name under which a leaf's progress is saved.
pub fn Leaf.id(self) -> Text {
  match self {
    :plate(plate) => plate.name
    :sketchbook => "sketchbook"
    :dare(answer) => "dare-{deck_code.write(answer)}"
  }
}

pub fn Leaf.title(self) -> Str {
  match self {
    :plate(plate) => plate.title
    :sketchbook => "Sketchbook"
    :dare(_) => "Dare"
  }
}

pub fn Leaf.next(self) -> Leaf? { book.get((try book.find(self)) + 1) }

// The sketchbook asks for no picture, so it has no puzzle.
pub fn Leaf.puzzle(self) -> Puzzle? {
  match self {
    :plate(plate) => Puzzle.of(plate)
    :sketchbook => none
    :dare(answer) => dare.puzzle_for(answer)
  }
}

pub fn Leaf.dealt(self) -> Deck { @puzzle()?.dealt else sketch.first_sketch() }

pub fn Leaf.pegs(self) -> List<Pin> { @puzzle()?.pegs else sketch.pegs() }

// What the note beside the sheet says. The `moral` is for after a match.
pub data Note { heading: Text, brief: Text, hint: Text, moral: Text }

pub fn Leaf.note(self) -> Note? {
  match self {
    :plate(plate) => Note {
      heading: "Plate {plate.numeral}",
      brief: plates.brief(plate),
      hint: plates.hint(plate),
      moral: plates.moral(plate),
    }
    :sketchbook => none
    :dare(answer) => Note {
      heading: "From a friend",
      brief: "Your friend's flea drew this, with these very pins. What was written on its cards?",
      hint: "{card_in_words(answer.cards[0])}.",
      moral: "You've read a flea's mind. Draw one in the Sketchbook, and dare your friend back.",
    }
  }
}
