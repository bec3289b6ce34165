// The run that's on the sheet, and the controls that move it along.
import ../rules/deck { Letter }
import ../rules/pace
import ../rules/run { Run }
import ../rules/verdict { hops_in_a_run }
import ./desk
import ./inquest
import ./laid

// `stepping` lasts until the flea next lands.
pub type Motion = still | stepping | running

pub var run: Run? = none
pub var motion = Motion.still

// How far the flea is through its next hop, from 0 to 1.
pub var airborne = 0.0

// Whether the flea's next card is one that the player picked.
var is_picked = false

// This tells one run from the next, so that the sheet knows to start clean.
pub var serial = 0

pub live hops = @run?.hops() else 0
pub live is_finished = @hops == hops_in_a_run

// Whether the flea is going slowly enough that it's worth showing each choice.
pub live is_followed = @motion != :running or pace.is_slow_enough_to_follow(@hops)

// Whether a hop has begun and not landed, even if it's paused.
live is_mid_hop = @motion != :still or @airborne > 0.0 or @is_picked

// The dust, and so the counts, always belong to the cards on show.
tested claim if @run is some(run) { run.cards == desk.deck.cards }
tested claim if @motion != :still { @run is not none and @hops < hops_in_a_run }

pub fn play_or_pause() {
  if @motion == :running { @motion = :still } else if begin() { @motion = :running }
}

// A second press doesn't wait for the first hop to land.
pub fn step() {
  if @motion == :stepping { land(@hops + 1) }
  if @is_finished { return }
  if begin() { @motion = :stepping }
}

// A hop that has begun lands first, so it's that card's bans that a pick has to keep to. A fast
// flea's bans change with every frame, and are left until the press.
pub fn can_pick(letter: Letter) -> Bool {
  if @is_finished or not desk.dead_end_letters.is_empty() or desk.deck.card(letter) is none {
    return false
  }

  if @run is some(run) and @is_followed {
    return if @is_mid_hop { run.next_card().allows(letter) } else { not run.is_barred(letter) }
  }

  true
}

// Makes one hop with this card. If a fast flea lands on a card that forbids it, it just waits.
pub fn pick(letter: Letter) {
  if not can_pick(letter) { return }
  if @is_mid_hop { land(@hops + 1) }
  if @is_finished or not begin() { return }
  if edit @run is some(run) { @is_picked = run.pick(letter) }
  @motion = if @is_picked { :stepping } else { :still }
}

pub fn skip_to_end() {
  if not @is_finished and begin() { land(hops_in_a_run) }
}

pub fn clear() {
  claim @run is none and inquest.verdict is none

  @run = none
  @motion = :still
  @airborne = 0.0
  @is_picked = false
  @serial += 1
  inquest.close()
}

// Starts a new run unless there's one to go on with. Returns false if the deck has a dead end.
fn begin() -> Bool {
  claim if old @run is none and @run is some(run) { run.cards == laid.deck.cards }

  if @run is none or @is_finished {
    clear()
    @run = Run.of(laid.deck, Random.below(1_000_000_000))
  }

  @run is not none
}

// Brings the flea down, with this many hops made in all.
fn land(total: Size) {
  if total > @hops { @is_picked = false }
  if edit @run is some(run) { run.hop_until(min(total, hops_in_a_run)) }
  @airborne = 0.0
  if @is_finished {
    @motion = :still
    inquest.open()
  }
}

task fly {
  run while @motion != :still

  var last_frame = await Window.next_frame()
  loop {
    now = await Window.next_frame()

    // A hidden tab gets no frames, so a long gap counts as a short one.
    advance(min(now - last_frame, 100.0) / 1000.0)
    last_frame = now
  }
}

fn advance(seconds: F64) {
  match @motion {
    :still => {}
    :stepping => {
      @airborne += 2.0 * seconds
      if @airborne >= 1.0 {
        land(@hops + 1)
        @motion = :still
      }
    }
    :running => {
      due = @airborne + pace.speed(@hops) * seconds
      land(@hops + due.floor().to_int_clamped(0, hops_in_a_run))
      if not @is_finished { @airborne = due - due.floor() }
    }
  }
}
