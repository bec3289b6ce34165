// The buttons under the sheet, and the tally of hops.
import icons { Icon }
import ../rules/wording { listed }
import ../state/desk
import ../state/outing

pub view Controls() {
  live is_stuck = not desk.dead_end_letters.is_empty()

  <div class="controls">
    <button class="go" disabled={@is_stuck} on.click={outing.play_or_pause()}>
      if outing.motion == :running {
        <Icon name={icons.pause}/>
        "Pause"
      } else if outing.is_finished {
        <Icon name={icons.rotate_ccw}/>
        "Hop again"
      } else {
        <Icon name={icons.play}/>
        if outing.run is none { "Let it hop" } else { "Carry on" }
      }
    </button>
    <button class="on-desk" disabled={@is_stuck or outing.is_finished} on.click={outing.step()}>
      <Icon name={icons.step_forward}/>"One hop"
    </button>
    <button
      class="on-desk"
      disabled={@is_stuck or outing.is_finished}
      on.click={outing.skip_to_end()}
    >
      <Icon name={icons.fast_forward}/>"Skip to the end"
    </button>
  </div>
  <Picks/>
  if @is_stuck {
    <p class="stuck" role="alert">
      "No card may follow {listed(desk.dead_end_letters, "or")}, so the flea would be stuck. Lift a ban."
    </p>
  } else {
    <Tally/>
  }
}

view Picks() {
  <div class="picks" role="group" aria-labelledby="picks-heading">
    <span id="picks-heading">"Or pick its card:"</span>
    for card in desk.deck.cards {
      <button
        aria-label="Play {card.letter.label}"
        style.--ink={card.letter.ink}
        disabled={not outing.can_pick(card.letter)}
        on.click={outing.pick(card.letter)}
      >
        {card.letter.label}
      </button>
    }
  </div>
}

view Tally() {
  <p class="tally">
    if outing.run is some(run) {
      for i, card in run.cards {
        if i > 0 { " + " }
        <span style.--ink={card.letter.ink}>{run.counts[i].with_commas()}</span>
      }
      " = "
      <b>"{run.hops().with_commas()} {if run.hops() == 1 { "hop" } else { "hops" }}"</b>
    } else {
      "The flea is waiting, with ink on its feet."
    }
  </p>
}
