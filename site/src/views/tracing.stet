// Tracing paper, which shows where the open card would carry the target. With no target, it shows a
// rough draft of what the deck would draw.
import browser
import ../rules/collage
import ../rules/verdict { dust_of }
import ../state/desk
import ../state/outing
import ./paint

// This is few enough to repaint while a pin is dragged.
const traced_spots = 12_000

pub view Tracing() {
  var mounted_pen: CanvasRenderingContext2D? = none

  task repaint {
    restart on @mounted_pen, desk.leaf, desk.deck, desk.selected

    pen = @mounted_pen else return
    paint.wipe(pen)
    if desk.target is some(target) {
      spots = collage.copy_by(desk.selected, desk.deck, target, traced_spots)
      paint.dots(pen, spots, desk.selected.letter.ink, 2.0)
    } else if dust_of(desk.deck, traced_spots) is some(spots) {
      paint.dots(pen, spots, paint.black_ink, 2.0)
    }
  }

  <canvas
    id="tracing"
    width="1000"
    height="1000"
    aria-hidden="true"
    style.opacity="0.55"
    on.mount={@mounted_pen = paint.pen_of(element)}
  ></canvas>
}

pub view TracingSwitch() {
  <label class="tracing">
    <input
      type="checkbox"
      role="switch"
      aria-label="Tracing paper"
      checked={desk.shows_tracing}
      on.change={desk.set_tracing(checked)}
    />
    <span>
      "Tracing paper"
      <small>
        if outing.run is not none {
          "Comes back when you change a card."
        } else if desk.target is none {
          "Shows a draft of what the flea would draw."
        } else {
          "Shows where card {desk.selected.letter.label} would carry the picture."
        }
      </small>
    </span>
  </label>
}
