// The note that says which picture is wanted.
import ../rules/plates { Plate }
import ../state/desk
import ../state/inquest
import ./paint { Engraving }
import ./report { Inspection, Scores, Suspects }

pub view Request(plate: Plate) {
  <section
    class="request paper"
    class.judged={inquest.verdict is not none}
    aria-label="The request"
  >
    <hgroup>
      <p>"Plate {plate.numeral}"</p>
      <h2>"The {plate.title}"</h2>
    </hgroup>
    if desk.target is some(target) {
      <Engraving
        class="wanted"
        key={plate}
        spots={target.spots}
        pixels={500}
        width={2.0}
        role="img"
        aria-label="The picture that's wanted"
      />
    }
    <div class="finding" aria-live="polite">
      if inquest.verdict is some(verdict) {
        <Scores verdict={verdict}/>
      } else {
        <p>{plates.brief(plate)}</p>
      }
    </div>
    if inquest.is_match {
      <p class="moral">{plates.moral(plate)}</p>
      if desk.leaf.next() is some(next) {
        <button class="primary" on.click={desk.open(next)}>"On to the {next.title()}"</button>
      }
      <Inspection/>
    } else {
      if inquest.verdict is not none {
        <Inspection/>
        <Suspects/>
      }
      <details key={plate}>
        <summary>"Hint"</summary>
        {plates.hint(plate)}
      </details>
    }
  </section>
}
