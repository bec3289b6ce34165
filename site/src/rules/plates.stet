// The nine pictures that the page asks for, and what it says about each.
pub table Plate | numeral: Str | title: Str {
  triangle      | "I"          | "Triangle"
  snowflake     | "II"         | "Snowflake"
  ammonite      | "III"        | "Ammonite"
  lace          | "IV"         | "Lace"
  star          | "V"          | "Star"
  fern          | "VI"         | "Fern"
  dragon        | "VII"        | "Dragon"
  coast         | "VIII"       | "Coast"
  spleenwort    | "IX"         | "Spleenwort"
}

pub table brief(plate: Plate) -> Str {
  :triangle   => "Each card takes the flea half way to its pin, but one pin has slipped. Drag it back, and let the flea hop."
  :snowflake  => "These six hops are too timid, and their footprints run together. The flake is also a card short."
  :ammonite   => "A hop can turn round its pin as it goes. The pins are right, so wind this straight line into a shell."
  :lace       => "Four corners, half way each, give nothing but fog. Keep the hops as they are, and forbid something."
  :star       => "The pins and the hops are right. Which cards must never follow which? Ask the stray footprints."
  :fern       => "A fern is a smaller fern with two leaflets under it. The pins are right, and the rest is up to you."
  :dragon     => "A dragon is two smaller dragons. Card A is nearly right, but card B has lost its pin and its turn."
  :coast      => "Each half of this coast is the whole coast again, but no turn alone will lay it there. The pins are right."
  :spleenwort => "This fern has a stalk, slim leaves, and one leaf that curls the other way. The pins are right."
}

pub table hint(plate: Plate) -> Str {
  :triangle   => "Each pin belongs at a corner of the triangle. Pin C goes on the peg at the top."
  :snowflake  => "The flake is seven flakes, each a third of its size. So go two thirds of the way, and put a seventh pin in the middle."
  :ammonite   => "Card A moves each bud onto the next one inward, and there are about ten buds to a lap. Card B makes the outermost bud, a quarter of the shell's size."
  :lace       => "The corners are bare. The flea gets into a corner by playing the same card twice running."
  :star       => "The star has no rim. The flea walks the rim by going from one pin to the pin next door, either way round."
  :fern       => "Card A keeps five sixths of the fern and barely leans. The leaflets are a third of its size, and lean by 55° and 60°."
  :dragon     => "Each half has half the area, so both go 1−1/√2 of the way. Both turn counterclockwise, by 45° and by 135°."
  :coast      => "Both cards go 1−1/√3 of the way, at full width and mirrored. Each turns by 150°, A clockwise and B counterclockwise."
  :spleenwort => "Card A is as it was in the Fern. The leaves are a third of the size at 3/4 width, and lean by 50° and 60°. One is mirrored. The stalk is the whole fern, a fifth as tall and pressed flat."
}

// This is shown once the plate has been matched.
pub table moral(plate: Plate) -> Str {
  :triangle   => "That's Sierpiński's triangle. It's three copies of itself at half the size, so its dimension is log 3 / log 2, about 1.585."
  :snowflake  => "That's the hexaflake, of dimension log 7 / log 3, about 1.771. Its outline is Koch's snowflake."
  :ammonite   => "Shrinking and turning by the same amounts, over and over, traces a logarithmic spiral. Every bud is the whole shell again."
  :lace       => "Each card has three successors at half the size, so this lace has the same dimension as the triangle, log 3 / log 2."
  :star       => "A footprint's place spells out the cards that led to it. Forbid a pair, and you cut a hole at every scale."
  :fern       => "Michael Barnsley's idea: cover a picture with shrunken copies of itself, and those hops will draw it."
  :dragon     => "That's Heighway's dragon. Fold a strip of paper in half many times, open each crease to a right angle, and you get it too."
  :coast      => "That's Koch's curve, of dimension log 4 / log 3, about 1.262. It takes four plain copies of itself, or just two in a mirror."
  :spleenwort => "That's Barnsley's fern, after the black spleenwort. One flat card draws the foot of the stalk, and the others carry it into every stem and vein."
}
