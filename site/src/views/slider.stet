// A slider that changes a card, in one step to undo for each gesture.
import ../rules/press { Press, may_scroll }
import ../state/desk

pub view Slider(notch: Int, on.slide: Int, ...input) {
  // The browser moves the thumb as soon as a finger lands. That `offered` notch is kept from the
  // card until the finger has tapped or dragged, and is dropped if it scrolls. A mouse and the keys
  // have no such wait.
  var finger: Press? = none
  var offered = 0

  live thumb = if @finger?.intent == some(:undecided) { @offered } else { notch }

  fn land(event: PointerEvent) {
    @finger = if may_scroll(event) { Press(:slider, event) } else { none }
    @offered = notch
  }

  fn offer(wanted: Int) {
    match @finger?.intent {
      none | some(:drag) => on.slide(wanted)
      some(:undecided) => @offered = wanted
      some(:scroll) => {}
    }
  }

  fn follow(event: PointerEvent) {
    if @finger?.intent != some(:undecided) { return }
    @finger = @finger?.after_move(event)
    if @finger?.intent == some(:drag) { on.slide(@offered) }
  }

  fn take_tap(event: PointerEvent) {
    if @finger is some(finger) and finger.is_tap(event) {
      on.slide(@offered)
      @finger = none
    }
  }

  // A finger that scrolls gets no pointerup, and Chromium can still move the thumb for it after its
  // pointercancel. Only the end of the touch says that it has gone.
  fn end_touch() {
    @finger = none
    desk.finish_adjusting()
  }

  <input
    type="range"
    ...
    value={@thumb}
    on.input={offer(value)}
    on.change={desk.finish_adjusting()}
    on.pointerdown={land(event)}
    on.pointermove={follow(event)}
    on.pointerup={take_tap(event)}
    on.pointercancel={@finger = @finger?.after_cancel(event)}
    on.touchend={end_touch()}
    on.touchcancel={end_touch()}
  />
}
