// The player's cards, laid out in a row, with the one that's chosen open for editing.
import icons { Icon }
import widgets/tabs
import ../rules/deck { Card, most_cards }
import ../rules/spot { Pin, Spot, extent }
import ../rules/wording { card_in_words, shape_in_words }
import ../state/desk
import ../state/outing
import ./editor { Editor }
import ./tracing { TracingSwitch }

pub view Hand() {
  <section class="hand" aria-label="Your cards">
    <div class="cards">
      <tabs.Tabs
        id="cards"
        aria-label="Cards"
        items={desk.deck.letters()}
        selected={desk.selected.letter}
        on.select={desk.select(value)}
      >
        view label(letter) {
          if desk.deck.card(letter) is some(card) { <Face card={card}/> }
        }
      </tabs.Tabs>
      if desk.deck.cards.size < most_cards {
        <button class="add" on.click={desk.add_card()}>
          <Icon name={icons.plus}/>"Add a card"
        </button>
      }
    </div>
    <tabs.Panel id="cards"><Editor card={desk.selected}/></tabs.Panel>
    <Revisions/>
    <TracingSwitch/>
  </section>
}

view Revisions() {
  <div class="revisions">
    <button class="on-desk small" disabled={not desk.can_undo} on.click={desk.undo()}>
      <Icon name={icons.undo_2}/>"Undo"
    </button>
    <button class="on-desk small" disabled={not desk.can_redo} on.click={desk.redo()}>
      <Icon name={icons.redo_2}/>"Redo"
    </button>
    <button
      class="on-desk small"
      disabled={desk.deck == desk.leaf.dealt()}
      on.click={desk.deal_again()}
    >
      "Start over"
    </button>
  </div>
}

view Face(card: Card) {
  live is_dead_end = desk.dead_end_letters.has(card.letter)
  live count = outing.run?.count_of(card.letter)

  // While the flea is slow, the cards show what it has drawn and what it couldn't have.
  live is_mid_run = outing.is_followed and not outing.is_finished
  live is_drawn = @is_mid_run and outing.run?.next_card().letter == some(card.letter)
  live is_barred = @is_mid_run and outing.run?.is_barred(card.letter) == some(true)

  <span
    class="face"
    id="card-{card.letter.name}"
    class.dead-end={@is_dead_end}
    class.drawn={@is_drawn}
    class.barred={@is_barred}
    style.--ink={card.letter.ink}
  >
    <span class="sr-only">{card_in_words(card)}</span>
    <span class="front" aria-hidden="true">
      <b>{card.letter.label}</b>
      <Diagram card={card}/>
      <span class="way">{card.stride.label}</span>
      <span class="extras">
        if card.turn != 0 {
          <span>"{if card.turn > 0 { "↻" } else { "↺" }}{card.turn.abs()}°"</span>
        }
        for words in shape_in_words(card) { <span>{words}</span> }
        if not card.bans.is_empty() { <s>{card.bans.map(letter => letter.label).join("")}</s> }
      </span>
    </span>
    if @is_dead_end {
      <span class="foot">"Dead end"</span>
    } else if @count is some(count) {
      <span class="foot count">{count.with_commas()}</span>
    } else {
      <span class="foot" aria-hidden="true">"–"</span>
    }
  </span>
}

const sheet_corners = [(0, 0), (1000, 0), (1000, 1000), (0, 1000)]

// A square looks the same in a mirror, so the sheet has a flag on it, which flies to the right.
const flag_corners = [(300, 850), (300, 150), (800, 350), (300, 550)]

// This leaves room for a pin at the sheet's very edge.
const diagram_margin = 80.0

// The whole sheet, and the smaller copy that this card would carry it into. The copy can swing far
// off the sheet, so the diagram is scaled to hold both.
view Diagram(card: Card) {
  live sheet = spots_at(sheet_corners)
  live flag = spots_at(flag_corners)
  live corners = @sheet.map(spot => card.hop().carry(spot))

  <svg viewBox={frame_around(@sheet + @corners)}>
    <rect width="1000" height="1000"/>
    <polyline class="original" points={points_of(@flag)}/>
    <polygon points={points_of(@corners)}/>
    <polyline class="flag" points={points_of(@flag.map(spot => card.hop().carry(spot)))}/>
    <circle cx={card.pin.x} cy={card.pin.y} r="75"/>
  </svg>
}

fn spots_at(places: [(Int, Int)]) -> List<Spot> { places.map(((x, y)) => Pin { x, y }.spot()) }

fn points_of(spots: [Spot]) -> Text {
  spots.map(spot => "{spot.x.to_fixed(0)},{spot.y.to_fixed(0)}").join(" ")
}

fn frame_around(spots: [Spot]) -> Text {
  (left, right) = extent(spots.map(spot => spot.x))
  (top, bottom) = extent(spots.map(spot => spot.y))
  (width, height) = (right - left + 2.0 * diagram_margin, bottom - top + 2.0 * diagram_margin)
  "{left - diagram_margin} {top - diagram_margin} {width} {height}"
}
