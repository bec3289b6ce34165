// The button that explains the page.
import icons { Icon }
import widgets/dialog
import widgets/shortcuts
import ../rules/verdict { as_percent, hops_in_a_run, pass_mark, warm_up_hops }
import ./commands

pub view Help() {
  var is_open = false

  <button class="on-desk small" on.click={@is_open = true}>
    <Icon name={icons.book_open}/>"How it works"
  </button>
  if @is_open {
    <dialog.Dialog aria-label="How it works" class="help" on.close={@is_open = false}>
      // If Close took the focus, the help would open scrolled to its end.
      <h2 tabindex="-1" autofocus>"How it works"</h2>
      <p>
        "The flea draws a card at random, hops as it says, and leaves a footprint in that card's "
        "ink. It does so {hops_in_a_run.with_commas()} times. You write its cards, and you can pick "
        "its next one too."
      </p>
      <h3>"Picking a card"</h3>
      <p>
        "To see what a card does, press its letter under the hop buttons, or its key, from A to G. "
        "Any hop that's in the air lands first. Then the flea makes one hop with your card, and "
        "waits. That hop counts like any other, so you can't pick a card that the one before it "
        "forbids. Carry on, One hop and Skip to the end go on from there, at random."
      </p>
      <h3>"Why chance draws a picture"</h3>
      <p>
        "Every hop shrinks distances, so the flea soon forgets where it began. It's drawn onto the "
        "one shape that's made of its own shrunken copies, a copy for each card. To match a plate, "
        "find those copies in it. The tracing paper shows you one at a time."
      </p>
      <h3>"Width and Mirror"</h3>
      <p>
        "A hop first multiplies the flea's distance to the left or right of the pin by the card's "
        "Width, and Mirror swaps left and right. Its height stays. Then it goes its part of the way "
        "and turns. So a narrow card makes a slim copy, a mirrored one makes a copy that curls the "
        "other way, and a flat one draws a line through its pin."
      </p>
      <h3>"The small print"</h3>
      <ul>
        <li>"The flea never plays a card straight after one that forbids it."</li>
        <li>
          "Of the cards that it may play, it favors the gentle and the wide, whose copies are "
          "larger. Even a flat card gets its turn."
        </li>
        <li>"Its first {warm_up_hops} hops are a warm-up. They're counted, but not judged."</li>
        <li>
          "For a match, {as_percent(pass_mark)} of the footprints have to be on the target, and "
          "{as_percent(pass_mark)} of the target has to be covered. Any cards that do that will do."
        </li>
      </ul>
      <h3>"Keys"</h3>
      <shortcuts.Sheet commands={commands.all}/>
      <p>
        "The arrow keys move a pin that has the focus, and go further with Shift. After a run, Tab "
        "goes on from the last pin to a magnifying glass, which they move over the footprints."
      </p>
      <footer><button class="primary" on.click={@is_open = false}>"Close"</button></footer>
    </dialog.Dialog>
  }
}
