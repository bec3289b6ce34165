// The note that says which picture is wanted.
import ../rules/leaf { Note }
import ../state/desk
import ../state/inquest
import ./paint { Engraving }
import ./report { Inspection, Scores, Suspects }
import ./sharing { SaveButton }

pub view Request(note: Note) {
  <section
    class="request paper"
    class.judged={inquest.verdict is not none}
    aria-label="The request"
  >
    <hgroup>
      <p>{note.heading}</p>
      <h2>"The {desk.leaf.title()}"</h2>
    </hgroup>
    if desk.target is some(target) {
      <Engraving
        class="wanted"
        spots={target.spots}
        pixels={500}
        width={2.0}
        role="img"
        aria-label="The picture that's wanted"
      />
    }
    <div class="finding" aria-live="polite">
      if inquest.verdict is some(verdict) {
        <Scores verdict={verdict}/>
      } else {
        <p>{note.brief}</p>
      }
    </div>
    if inquest.is_match {
      <p class="moral">{note.moral}</p>
      if desk.leaf.next() is some(next) {
        <button class="primary" on.click={desk.open(next)}>"On to the {next.title()}"</button>
      }
      <SaveButton/>
      <Inspection/>
    } else {
      if inquest.verdict is not none {
        <Inspection/>
        <Suspects/>
      }
      <details>
        <summary>"Hint"</summary>
        {note.hint}
      </details>
    }
  </section>
}
