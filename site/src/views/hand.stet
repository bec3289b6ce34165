// The player's cards, laid out in a row, with the one that's chosen open for editing.
import icons { Icon }
import widgets/tabs
import ../rules/deck { Card, most_cards }
import ../rules/spot { Pin }
import ../rules/wording { card_in_words }
import ../state/desk
import ../state/outing
import ./editor { Editor }
import ./tracing { TracingSwitch }

pub view Hand() {
  <section class="hand" aria-label="Your cards">
    <div class="cards">
      <tabs.Tabs
        id="cards"
        aria-label="Cards"
        items={desk.deck.letters()}
        selected={desk.selected.letter}
        on.select={desk.select(value)}
      >
        view label(letter) {
          if desk.deck.card(letter) is some(card) { <Face card={card}/> }
        }
      </tabs.Tabs>
      if desk.deck.cards.size < most_cards {
        <button class="add" on.click={desk.add_card()}>
          <Icon name={icons.plus}/>"Add a card"
        </button>
      }
    </div>
    <tabs.Panel id="cards"><Editor card={desk.selected}/></tabs.Panel>
    <Revisions/>
    <TracingSwitch/>
  </section>
}

view Revisions() {
  <div class="revisions">
    <button class="on-desk small" disabled={not desk.can_undo} on.click={desk.undo()}>
      <Icon name={icons.undo_2}/>"Undo"
    </button>
    <button class="on-desk small" disabled={not desk.can_redo} on.click={desk.redo()}>
      <Icon name={icons.redo_2}/>"Redo"
    </button>
    <button
      class="on-desk small"
      disabled={desk.deck == desk.leaf.dealt()}
      on.click={desk.deal_again()}
    >
      "Start over"
    </button>
  </div>
}

view Face(card: Card) {
  live is_dead_end = desk.dead_ends.has(card.letter)
  live count = outing.run?.count_of(card.letter)

  // While the flea is slow, the cards show what it has drawn and what it couldn't have.
  live is_mid_run = outing.is_followed and not outing.is_finished
  live is_drawn = @is_mid_run and outing.run?.next_card().letter == some(card.letter)
  live is_barred = @is_mid_run and outing.run?.is_barred(card.letter) == some(true)

  <span
    class="face"
    id="card-{card.letter.name}"
    class.dead-end={@is_dead_end}
    class.drawn={@is_drawn}
    class.barred={@is_barred}
    style.--ink={card.letter.ink}
  >
    <span class="sr-only">{card_in_words(card)}</span>
    <span class="front" aria-hidden="true">
      <b>{card.letter.label}</b>
      <Diagram card={card}/>
      <span class="way">{card.stride.label}</span>
      <span class="extras">
        if card.turn != 0 {
          <span>"{if card.turn > 0 { "↻" } else { "↺" }}{card.turn.abs()}°"</span>
        }
        if not card.bans.is_empty() { <s>{card.bans.map(letter => letter.label).join("")}</s> }
      </span>
    </span>
    if @is_dead_end {
      <span class="foot">"Dead end"</span>
    } else if @count is some(count) {
      <span class="foot count">{count.with_commas()}</span>
    } else {
      <span class="foot" aria-hidden="true">"–"</span>
    }
  </span>
}

// The whole sheet, and the smaller square that this card would carry it into.
view Diagram(card: Card) {
  live corners = [(0, 0), (1000, 0), (1000, 1000), (0, 1000)].map(((x, y)) => {
    corner = card.hop().carry(Pin { x, y }.spot())
    "{corner.x.to_fixed(0)},{corner.y.to_fixed(0)}"
  })

  <svg viewBox="-60 -60 1120 1120">
    <rect width="1000" height="1000"/>
    <polygon points={@corners.join(" ")}/>
    <circle cx={card.pin.x} cy={card.pin.y} r="75"/>
  </svg>
}
