// A slider that changes a card, in one step to undo for each gesture.
import ../state/desk
import ./finger

// The browser moves the thumb as soon as a finger lands. That `offered` notch is kept from the card
// until the finger has tapped or gone sideways, and is dropped if it scrolls.
type Touch = settled | undecided(down: PointerEvent, offered: Int) | scrolling

pub view Slider(notch: Int, on.slide: Int, ...input) {
  var touch = Touch.settled
  live thumb = if @touch is :undecided(_, offered) { offered } else { notch }

  fn offer(offered: Int) {
    match @touch {
      :settled => on.slide(offered)
      :undecided(down, _) => @touch = :undecided(down, offered)
      :scrolling => {}
    }
  }

  fn settle_if(is_meant: fn(PointerEvent) -> Bool) {
    :undecided(down, offered) = @touch else return
    if not is_meant(down) { return }
    on.slide(offered)
    @touch = :settled
  }

  fn lift() {
    @touch = :settled
    desk.finish_adjusting()
  }

  <input
    type="range"
    ...
    value={@thumb}
    on.input={offer(value)}
    on.change={desk.finish_adjusting()}
    on.pointerdown={
      @touch = if finger.may_scroll(event) { :undecided(event, notch) } else { :settled }
    }
    on.pointermove={settle_if(down => finger.is_sideways(down, event))}
    on.pointerup={settle_if(down => finger.is_tap(down, event))}
    on.pointercancel={if @touch is :undecided(_, _) { @touch = :scrolling }}
    on.touchend={lift()}
    on.touchcancel={lift()}
  />
}
