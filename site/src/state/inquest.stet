// What's known about a finished run, and which footprint is being looked into.
import ../rules/spot { Spot }
import ../rules/trail { Ending, Suspect }
import ../rules/verdict { Verdict, warm_up_hops }
import ./desk
import ./outing
import ./progress

pub var verdict: Verdict? = none
pub var suspects: List<Suspect> = []

// While a suspect is accused, its strays stand out from the rest.
pub var accused: Suspect? = none

// The footprint under the pointer is shown in place of the one that was last chosen.
var chosen: Size? = none
var pointed: Size? = none

pub live inspected = if @pointed is none { @chosen } else { @pointed }
pub live is_match = @verdict?.is_match() else false

// There's a verdict just when a run has finished and a picture was asked for. Nothing that's said
// about a run outlives it.
tested claim (@verdict is not none) == (outing.is_finished and desk.target is not none)
tested claim if @verdict is none { @suspects.is_empty() and @accused is none }
tested claim if @inspected is some(index) { outing.is_finished and index < outing.hops }

// Each stray is blamed on one ending, and the warm-up counts for none.
tested claim if @verdict is some(verdict) {
  @suspects.sum(it => it.strays.size) == verdict.strays.size
    and @suspects.sum(it => it.total) <= verdict.judged
}

// Judges the run that has just ended. If it went wrong, a telling stray is shown straight away.
pub fn open() {
  run = outing.run else return
  judged = (desk.target else return).judge(run)
  @suspects = trail.suspects(run, judged.strays, warm_up_hops)
  if judged.is_match() {
    progress.keep_matched(desk.leaf.id(), judged)
  } else {
    choose(@suspects.first()?.strays[0])
  }

  @verdict = judged
}

pub fn close() {
  @verdict = none
  @suspects = []
  @accused = none
  @chosen = none
  @pointed = none
}

pub fn point_at(spot: Spot) { @pointed = footprint_near(spot) }

pub fn point_away() { @pointed = none }

pub fn choose_at(spot: Spot) { choose(footprint_near(spot)) }

// A choice is shown at once, even if the pointer has been left on another footprint.
fn choose(index: Size?) {
  @chosen = index
  @pointed = none
}

// Accusing the same suspect again lets it go.
pub fn accuse(ending: Ending) {
  if @accused?.ending == some(ending) {
    @accused = none
    return
  }

  suspect = @suspects.first_where(it => it.ending == ending) else return
  choose(suspect.strays.first())
  @accused = suspect
}

// Moves on to the next stray, or to the accused's next one if there's an accused.
pub fn choose_next_stray() {
  strays = @accused?.strays else (@verdict else return).strays
  choose(strays.first_where(index => index > (@chosen else 0)) else (strays.first() else return))
}

fn footprint_near(spot: Spot) -> Size? {
  if not outing.is_finished { return none }
  trail.footprint_near(try outing.run, @verdict?.strays else [], spot)
}
