// A leaf is anything that can lie open on the desk.
import ./deck { Deck }
import ./plates { Plate }
import ./puzzle { Puzzle }
import ./sketch
import ./spot { Pin }

pub type Leaf = plate(Plate) | sketchbook

pub const book: List<Leaf> = Plate.all.map(plate => Leaf.plate(plate)) + [Leaf.sketchbook]

// The name under which a leaf's progress is saved.
pub fn Leaf.id(self) -> Text {
  match self {
    :plate(plate) => plate.name
    :sketchbook => "sketchbook"
  }
}

pub fn Leaf.title(self) -> Str {
  match self {
    :plate(plate) => plate.title
    :sketchbook => "Sketchbook"
  }
}

pub fn Leaf.next(self) -> Leaf? { book.get((try book.find(self)) + 1) }

// The sketchbook asks for no picture, so it has no puzzle.
pub fn Leaf.puzzle(self) -> Puzzle? {
  match self {
    :plate(plate) => Puzzle.of(plate)
    :sketchbook => none
  }
}

pub fn Leaf.dealt(self) -> Deck { @puzzle()?.dealt else sketch.first_sketch() }

pub fn Leaf.pegs(self) -> List<Pin> { @puzzle()?.pegs else sketch.pegs() }
