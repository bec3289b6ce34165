// Tracing paper, which shows where the open card would carry the whole target. A deck is right when
// these copies, taken together, make up the target again.
import browser
import ../state/desk
import ./paint

// This is few enough to repaint while a pin is dragged.
const traced_spots = 12_000

pub view Tracing() {
  var mounted_pen: CanvasRenderingContext2D? = none

  task trace_card {
    restart on @mounted_pen, desk.selected, desk.plate

    pen = @mounted_pen else return
    target = desk.target else return
    hop = desk.selected.hop()
    paint.wipe(pen)
    paint.dots(
      pen,
      target.spots[..traced_spots].map(spot => hop.carry(spot)),
      desk.selected.letter.ink,
      2.0,
    )
  }

  <canvas
    id="tracing"
    width="1000"
    height="1000"
    aria-hidden="true"
    style.opacity="0.55"
    on.mount={@mounted_pen = paint.pen_of(element)}
  ></canvas>
}

pub view TracingSwitch() {
  <label class="tracing">
    <input
      type="checkbox"
      role="switch"
      aria-label="Tracing paper"
      checked={desk.shows_tracing}
      on.change={desk.set_tracing(checked)}
    />
    <span>
      "Tracing paper"
      <small>"Shows where card {desk.selected.letter.label} would carry the whole picture."</small>
    </span>
  </label>
}
