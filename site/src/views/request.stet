// The note that says which picture is wanted.
import ../rules/plates
import ../state/desk
import ./paint { Engraving }

pub view Request() {
  <section class="request paper" aria-label="The request">
    <hgroup>
      <p>"Plate {desk.plate.numeral}"</p>
      <h2>"The {desk.plate.title}"</h2>
    </hgroup>
    if desk.target is some(target) {
      <Engraving
        class="wanted"
        spots={target.spots}
        pixels={600}
        width={2.0}
        role="img"
        aria-label="The picture that's wanted"
      />
    }
    <p>{plates.brief(desk.plate)}</p>
    <details>
      <summary>"Hint"</summary>
      {plates.hint(desk.plate)}
    </details>
  </section>
}
