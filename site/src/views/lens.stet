// The keyboard's way to point at a footprint. It's seen only while it has the focus.
import ../rules/pegs
import ../rules/spot { Pin }
import ../state/inquest
import ./arrows

pub view Lens() {
  var place = Pin { x: 500, y: 500 }

  fn move(event: KeyEvent) {
    (right, down) = arrows.steps_of(event) else return
    @place = pegs.nudged(@place, right, down, [])
    inquest.choose_at(@place.spot())
  }

  <g
    class="lens"
    transform="translate({@place.x} {@place.y})"
    role="button"
    tabindex="0"
    aria-label="Magnifying glass"
    aria-description="The arrow keys move it, and the report tells of the footprint under it."
    on.keydown={move(event)}
  >
    <circle r="28"/>
    <path d="M20 20 L44 44"/>
  </g>
}
