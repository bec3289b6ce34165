// The note that takes the place of a request in the sketchbook.
import icons { Icon }
import ../state/desk
import ./sharing { DareButton }

pub view SketchNote() {
  <section class="request paper" aria-label="The sketchbook">
    <hgroup><p>"No request"</p><h2>"The Sketchbook"</h2></hgroup>
    <p>
      "Draw whatever you like. Every hop shrinks distances, so the footprints always settle into "
      "some shape. The tracing paper shows which, as you move the pins."
    </p>
    <button class="primary" on.click={desk.deal_surprise()}>
      <Icon name={icons.dices}/>"Surprise me"
    </button>
    <DareButton key={desk.deck}/>
  </section>
}
