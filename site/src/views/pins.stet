// The pegs, and a pin for each card.
import ../rules/deck { Card }
import ../rules/pegs
import ../state/desk
import ../state/grip
import ./arrows

pub view Pins() {
  <g class="pegs" class.offered={grip.held_letter is not none}>
    for i, peg in desk.peg_places key i { <circle cx={peg.x} cy={peg.y} r="11"/> }
  </g>
  for card in desk.deck.cards { <Pushpin card={card}/> }
}

view Pushpin(card: Card) {
  fn press(event: PointerEvent) {
    if event.button != 0 { return }
    grip.take_hold(card.letter, event)
  }

  fn nudge(event: KeyEvent) {
    (right, down) = arrows.steps_of(event) else return
    desk.select(card.letter)
    desk.move_pin(card.letter, pegs.nudged(card.pin, right, down, desk.peg_places))
  }

  // A drag goes on until the pointer lets go, whatever the keys and the focus do.
  fn finish_nudging() {
    if grip.held_letter is none { desk.finish_adjusting() }
  }

  // In Stet, an element that has both on.pointerdown and on.pointermove keeps the pointer until it
  // lifts. So the empty handler lets a drag go past the sheet's edge. The moves bubble up to the
  // sheet, which acts on them.
  //
  // Chromium ignores touch-action inside an <svg>. Preventing the touch keeps a drag from turning
  // into a scroll, and the rest of the sheet still scrolls the page.
  <g
    class="pin"
    class.selected={desk.selected.letter == card.letter}
    transform="translate({card.pin.x} {card.pin.y})"
    role="button"
    tabindex="0"
    aria-label="Pin {card.letter.label}"
    aria-description="{card.pin.x} across and {card.pin.y} down. The arrow keys move it."
    on.pointerdown={press(event)}
    on.pointermove={}
    on.touchstart.prevent={}
    on.keydown={nudge(event)}
    on.keyup={finish_nudging()}
    on.blur={finish_nudging()}
  >
    <g class="body">
      <circle class="halo" cy="-40" r="25"/>
      <path d="M0 0 L-5 -22 H5 Z"/>
      <circle class="head" cy="-40" r="19" fill={card.letter.ink}/>
      <text y="-32">{card.letter.label}</text>
    </g>
  </g>
}
