// How the finished dust compares with the target, and which cards are to blame.
import ../rules/deck { Letter }
import ../rules/trail { Suspect }
import ../rules/verdict { Verdict, as_percent, pass_mark, warm_up_hops }
import ../state/desk
import ../state/inquest
import ../state/outing
import ./sharing { SaveButton }

// The status is always there, so that a screen reader hears the verdict arrive.
pub view Report() {
  <div class="report">
    <p class="sr-only" role="status">{@summary}</p>
    if outing.is_finished {
      <section class="paper" aria-label="The report">
        if inquest.verdict is some(verdict) { <Scores verdict={verdict}/> }
        if inquest.is_match { <Reward/> }
        if inquest.is_match or inquest.verdict is none {
          <SaveButton/>
          <Inspection/>
        } else {
          <Inspection/>
          <Suspects/>
        }
      </section>
    }
  </div>
}

live summary = match inquest.verdict {
  some(verdict) if verdict.is_match() => "The dust matches the target."
  some(verdict) => "No match. {as_percent(verdict.accuracy())} of the footprints are on the target,"
    + " and {as_percent(verdict.coverage())} of the target is covered."
  none => ""
}

view Reward() {
  if desk.leaf.note() is some(note) { <p class="moral">{note.moral}</p> }
  if desk.leaf.next() is some(next) {
    <button class="primary" on.click={desk.open(next)}>"On to the {next.title()}"</button>
  }
}

view Scores(verdict: Verdict) {
  <div class="scores">
    <h3 class.match={verdict.is_match()}>
      if verdict.is_match() { "A match!" } else { "Not yet" }
    </h3>
    <Score label="Footprints on the target" score={verdict.accuracy()}/>
    <Score label="Target covered" score={verdict.coverage()}/>
    if not verdict.is_match() {
      <p class="key">
        "Both need {as_percent(pass_mark)}. "
        if not verdict.strays.is_empty() {
          <b>"{verdict.strays.size.with_commas()} strayed."</b>
          " "
        }
        if not verdict.missed.is_empty() { <mark>"Gaps are yellow."</mark> }
      </p>
    }
  </div>
}

view Score(label: Str, score: Int) {
  <p class="score" class.passed={score >= pass_mark} style.--score="{F64(score) / 10.0}%">
    <span>{label}</span>
    <b>{as_percent(score)}</b>
  </p>
}

view Suspects() {
  if not inquest.suspects.is_empty() {
    <div class="suspects">
      <h4>"Likeliest to stray"</h4>
      for suspect in inquest.suspects[..min(4, inquest.suspects.size)] {
        <SuspectRow suspect={suspect}/>
      }
    </div>
  }
}

view SuspectRow(suspect: Suspect) {
  live ending = suspect.ending

  <button
    class="plain suspect"
    aria-pressed={inquest.accused?.ending == some(@ending)}
    on.click={inquest.accuse(@ending)}
  >
    <span class="pair"><Chip letter={@ending.first}/>" then "<Chip letter={@ending.second}/></span>
    <span class="share">
      " {suspect.strays.size.with_commas()} of {suspect.total.with_commas()}"
    </span>
  </button>
}

// The cards behind the footprint that's being looked into.
view Inspection() {
  live has_strays = not inquest.suspects.is_empty()
  live is_off_sheet = outing.run is some(run)
    and inquest.inspected is some(index)
    and not run.footprints[index].spot.is_on_sheet()

  <div class="inspection">
    if outing.run is some(run) and inquest.inspected is some(index) {
      <p class="subject">"Footprint {(index + 1).with_commas()}{standing_of(index)} came by"</p>
      <ol class="trail" aria-label="Its last cards, oldest first">
        for i, step in trail.trail(run, index) key i { <li><Chip letter={step.card.letter}/></li> }
      </ol>
    } else {
      <p class="subject">"Point at a footprint to see the last cards that put it there."</p>
    }
    if @has_strays {
      <button class="link" on.click={inquest.choose_next_stray()}>"Next stray"</button>
    }

    // This comes last, so that the button stays put from one stray to the next.
    if @is_off_sheet { <p class="aside">"It's off the sheet, past the arrow."</p> }
  </div>
}

fn standing_of(index: Size) -> Str {
  judged = inquest.verdict else return ""
  if index < warm_up_hops { return ", a warm-up," }
  if judged.strays.has(index) { ", a stray," } else { ", on target," }
}

view Chip(letter: Letter) {
  <span class="letter" style.background-color={letter.ink}>{letter.label}</span>
}
