// Cards, put into words.
import ./deck { Card, Letter }
import ./hop { Turn }

pub fn turn_in_words(turn: Turn) -> Text {
  if turn == 0 { return "no turn" }
  "{turn.abs()}° {if turn > 0 { "clockwise" } else { "counterclockwise" }}"
}

pub fn card_in_words(card: Card) -> Text {
  var parts: List<Text> = ["{card.stride.label} of the way", turn_in_words(card.turn)]
  parts += shape_in_words(card)
  if not card.bans.is_empty() { parts.push("never followed by {listed(card.bans, "or")}") }
  "Card {card.letter.label}: {parts.join(", ")}"
}

// A card's width and then its mirror. Full width and no mirror go unsaid.
pub fn shape_in_words(card: Card) -> List<Text> {
  var words = List<Text>()
  if card.width != :full { words.push(card.width.label) }
  if card.is_mirrored { words.push("mirrored") }
  words
}

// Gives "A", "A or B", "A, B or C" and so on.
pub fn listed(letters: [Letter], conjunction: Str) -> Text {
  last = letters.last() else return ""
  if letters.size == 1 { return last.label }
  others = letters[..letters.size - 1].map(letter => letter.label)
  "{others.join(", ")} {conjunction} {last.label}"
}
