// The sheet of paper. From the bottom up, it has the target, the dust, and all that moves.
import ../rules/press { Press, may_scroll }
import ../rules/spot { Spot, sheet_size }
import ../state/desk
import ../state/grip
import ../state/inquest
import ../state/outing
import ./dust { Dust }
import ./flea { Flea }
import ./lens { Lens }
import ./paint { Engraving }
import ./pins { Pins }
import ./route { RouteLines, RouteMarks }
import ./tracing { Tracing }

// The event gives pixels on the screen, and the sheet may be drawn at any size.
fn spot_of(event: PointerEvent) -> Spot {
  scale = F64(sheet_size) / event.width
  Spot { x: event.x * scale, y: event.y * scale }
}

// A finger that has landed clear of the pins. It chooses a footprint only if it turns out to tap,
// while a mouse chooses one at once.
var finger: Press? = none

fn land(event: PointerEvent) {
  grip.anchor(event, spot_of(event))
  @finger = none
  if grip.held_letter is not none { return }
  if may_scroll(event) { @finger = Press(:sheet, event) } else { inquest.choose_at(spot_of(event)) }
}

fn follow(event: PointerEvent) {
  grip.move(event, spot_of(event))
  if not event.touch { inquest.point_at(spot_of(event)) }
}

fn lift(event: PointerEvent) {
  if @finger.take() is some(finger) and finger.is_tap(event) {
    inquest.choose_at(spot_of(finger.start))
  }

  grip.let_go(event)
}

fn cancel(event: PointerEvent) {
  @finger = @finger?.after_cancel(event)
  grip.let_go(event)
}

pub view Sheet() {
  <div class="sheet" class.finished={outing.is_finished} class.matched={inquest.is_match}>
    if desk.target is some(target) {
      <Engraving
        class="guide"
        key={desk.leaf}
        spots={target.spots}
        pixels={1200}
        width={paint.grain}
        aria-hidden="true"
      />
    }
    <Dust/>
    if outing.run is none and desk.shows_tracing { <Tracing/> }
    if inquest.verdict is not none {
      <div class="verdict" aria-hidden="true">
        <span>
          if inquest.is_match { "Matched" } else { "Try again" }
        </span>
      </div>
    }
    <svg
      viewBox="0 0 {sheet_size} {sheet_size}"
      role="group"
      aria-label="The sheet"
      on.pointermove={follow(event)}
      on.pointerdown={land(event)}
      on.pointerleave={inquest.point_away()}
      on.pointerup={lift(event)}
      on.pointercancel={cancel(event)}
    >
      <RouteLines/>
      <Pins/>
      if outing.is_finished { <Lens/> }
      <Flea/>
      <RouteMarks/>
    </svg>
  </div>
}
