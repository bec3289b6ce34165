// The row of plates to choose from.
import icons { Icon }
import widgets/tabs
import ../rules/leaf { Leaf }
import ../rules/verdict { dust_of }
import ../state/desk
import ../state/progress
import ./paint { Engraving }

pub view Shelf() {
  <div class="shelf">
    <tabs.Tabs
      id="plates"
      aria-label="Plates"
      items={desk.leaves}
      selected={desk.leaf}
      on.select={desk.open(value)}
    >
      view label(leaf) { <Stamp leaf={leaf}/> }
    </tabs.Tabs>
  </div>
}

view Stamp(leaf: Leaf) {
  // The markup reads what's saved, so it runs again at each move of a pin. This doesn't.
  live dust = if leaf.puzzle() is some(puzzle) { dust_of(puzzle.answer, 4000) } else { none }

  <span class="stamp">
    if @dust is some(spots) {
      <Engraving spots={spots} pixels={96} width={8.0} aria-hidden="true"/>
    } else {
      <Icon name={icons.feather}/>
    }
  </span>
  <span class="name">{leaf.title()}</span>
  if progress.is_matched(leaf.id()) {
    <span class="seal"><Icon name={icons.check}/><span class="sr-only">", matched"</span></span>
  }
}
