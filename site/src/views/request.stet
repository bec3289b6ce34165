// The note that says which picture is wanted.
import ../rules/leaf { Note }
import ../state/desk
import ../state/inquest
import ./paint { Engraving }

pub view Request(note: Note) {
  <section
    class="request paper"
    class.judged={inquest.verdict is not none}
    aria-label="The request"
  >
    <hgroup>
      <p>{note.heading}</p>
      <h2>"The {desk.leaf.title()}"</h2>
    </hgroup>
    if desk.target is some(target) {
      <Engraving
        class="wanted"
        spots={target.spots}
        pixels={500}
        width={2.0}
        role="img"
        aria-label="The picture that's wanted"
      />
    }
    <p class="brief">{note.brief}</p>
    <details>
      <summary>"Hint"</summary>
      {note.hint}
    </details>
  </section>
}
