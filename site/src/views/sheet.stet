// The sheet of paper. From the bottom up, it has the target, the dust, and all that moves.
import ../rules/spot { sheet_size }
import ../state/desk
import ./dust { Dust }
import ./flea { Flea }
import ./paint { Engraving }

pub view Sheet() {
  <div class="sheet">
    if desk.target is some(target) {
      <Engraving
        class="guide"
        spots={target.spots}
        pixels={1500}
        width={paint.grain}
        aria-hidden="true"
      />
    }
    <Dust/>
    <svg viewBox="0 0 {sheet_size} {sheet_size}" role="group" aria-label="The sheet">
      <Flea/>
    </svg>
  </div>
}
