// Cards, put into words.
import ./deck { Card, Letter }
import ./hop { Turn }

pub fn turn_in_words(turn: Turn) -> Text {
  if turn == 0 { return "no turn" }
  "{turn.abs()}° {if turn > 0 { "clockwise" } else { "counterclockwise" }}"
}

pub fn card_in_words(card: Card) -> Text {
  bans = if card.bans.is_empty() { "" } else { ", never followed by {listed(card.bans, "or")}" }
  "Card {card.letter.label}: {card.stride.label} of the way, {turn_in_words(card.turn)}{bans}"
}

// Gives "A", "A or B", "A, B or C" and so on.
pub fn listed(letters: [Letter], conjunction: Str) -> Text {
  last = letters.last() else return ""
  if letters.size == 1 { return last.label }
  others = letters[..letters.size - 1].map(letter => letter.label)
  "{others.join(", ")} {conjunction} {last.label}"
}
