// The row of plates to choose from.
import icons { Icon }
import widgets/tabs
import ../rules/plates { Plate }
import ../rules/puzzle { Puzzle }
import ../rules/verdict { dust_of }
import ../state/desk
import ../state/progress
import ./paint { Engraving }

pub view Shelf() {
  <div class="shelf">
    <tabs.Tabs
      id="plates"
      aria-label="Plates"
      items={Plate.all}
      selected={desk.plate}
      on.select={desk.open(value)}
    >
      view label(plate) { <Stamp plate={plate}/> }
    </tabs.Tabs>
  </div>
}

view Stamp(plate: Plate) {
  live spots = dust_of(Puzzle.of(plate).answer, 4000) else []

  <span class="stamp"><Engraving spots={@spots} pixels={120} width={7.0} aria-hidden="true"/></span>
  <span class="name">{plate.title}</span>
  if progress.is_matched(plate.name) {
    <span class="seal"><Icon name={icons.check}/><span class="sr-only">", matched"</span></span>
  }
}
