// The controls for one card.
import icons { Icon }
import ../rules/deck { Card }
import ../rules/hop { Stride, Turn, Width, turn_step }
import ../rules/wording { turn_in_words }
import ../state/desk
import ./slider { Slider }

pub view Editor(card: Card) {
  fn set_stride(notch: Int) {
    stride = Stride.all.get(notch) else return
    desk.adjust(Card { ..desk.selected, stride })
  }

  fn set_turn(degrees: Int) {
    turn = Turn.of(degrees) else return
    desk.adjust(Card { ..desk.selected, turn })
  }

  <div class="editor paper" style.--ink={card.letter.ink}>
    <h2>"Card {card.letter.label}"</h2>
    <label>
      <span>"Hop " <b>{card.stride.label}</b> " of the way to pin {card.letter.label},"</span>
      <Slider
        aria-label="Part of the way"
        aria-valuetext={card.stride.label}
        min="0"
        max={Stride.all.size - 1}
        notch={Int(card.stride)}
        on.slide={set_stride(value)}
      />
    </label>
    <label>
      <span>
        if card.turn == 0 { "with " } else { "turning " }
        <b>{turn_in_words(card.turn)}</b>
        " round it."
      </span>
      <Slider
        aria-label="Turn"
        aria-valuetext={turn_in_words(card.turn)}
        min="-180"
        max="180"
        step={turn_step}
        notch={Int(card.turn)}
        on.slide={set_turn(value)}
      />
    </label>
    <Shape card={card}/>
    <Successors card={card}/>
    <footer>
      <button class="small" disabled={desk.deck.cards.size == 1} on.click={desk.copy_hop_to_all()}>
        <Icon name={icons.copy_plus}/>"Same hop for all"
      </button>
      <button class="small" disabled={desk.deck.cards.size == 1} on.click={desk.remove_card()}>
        <Icon name={icons.trash_2}/>"Remove"
      </button>
    </footer>
  </div>
}

view Shape(card: Card) {
  fn set_width(notch: Int) {
    width = Width.all.get(notch) else return
    desk.adjust(Card { ..desk.selected, width })
  }

  <div class="shape">
    <label>
      <span>"Its copy is " <b>{card.width.label}</b> "."</span>
      <Slider
        aria-label="Width"
        aria-valuetext={card.width.label}
        min="0"
        max={Width.all.size - 1}
        notch={Int(card.width)}
        on.slide={set_width(value)}
      />
    </label>
    <label>
      <input
        type="checkbox"
        role="switch"
        checked={card.is_mirrored}
        on.change={desk.set_mirrored(checked)}
      />
      "Mirror"
    </label>
  </div>
}

view Successors(card: Card) {
  <fieldset>
    <legend>"Then play any of these. Tap one to forbid it."</legend>
    for next in desk.deck.cards {
      <label class="next" style.--ink={next.letter.ink}>
        <input
          type="checkbox"
          aria-label="{next.letter.label} may follow {card.letter.label}"
          checked={card.allows(next.letter)}
          on.change={desk.set_allowed(next.letter, checked)}
        />
        <span aria-hidden="true">{next.letter.label}</span>
      </label>
    }
  </fieldset>
}
