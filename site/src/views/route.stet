// The last few hops before a footprint, drawn on the sheet. The lines go under the pins and the
// flea, and the marks go over everything.
import ../rules/deck { Letter }
import ../rules/lettering
import ../rules/pace
import ../rules/spot { Spot, sheet_size }
import ../rules/trail { Step }
import ../state/inquest
import ../state/outing

// The sheet lets pins overhang its edge, so each of these has a frame of its own that cuts it off.
pub view RouteLines() {
  if outing.run is some(run) and inquest.inspected is some(index) {
    <svg class="route-lines" width={sheet_size} height={sheet_size} aria-hidden="true">
      for i, step in trail.trail(run, index) key i { <Leg step={step}/> }
    </svg>
  }
}

pub view RouteMarks() {
  if outing.run is some(run) and inquest.inspected is some(index) {
    steps = trail.trail(run, index)
    end = run.footprints[index].spot

    <svg class="route" width={sheet_size} height={sheet_size} aria-hidden="true">
      <circle class="casing" cx={end.x} cy={end.y} r="19"/>
      <circle class="end" cx={end.x} cy={end.y} r="19"/>
      if not end.is_on_sheet() { <Arrow toward={end}/> }
      for i, spot in lettering.letter_spots(steps, end) key i {
        <Label letter={steps[i].card.letter} spot={spot}/>
      }
    </svg>
  }
}

// This leaves room for the whole arrow, whichever way it points.
const arrow_inset = 36.0

// Points from the nearest edge at a spot that's off the sheet.
view Arrow(toward: Spot) {
  x = toward.x.clamp(arrow_inset, F64(sheet_size) - arrow_inset)
  y = toward.y.clamp(arrow_inset, F64(sheet_size) - arrow_inset)
  degrees = (toward.y - y).atan2(toward.x - x).to_degrees()

  <path
    class="arrow"
    transform="translate({x} {y}) rotate({degrees})"
    d="M28 0 L0 -19 V-7 H-26 V7 H0 V19 Z"
  />
}

view Leg(step: Step) {
  live points = List
    .filled_by(25, i => {
      spot = pace.in_flight(step.card, step.from, F64(i) / 24.0)
      "{spot.x.to_fixed(1)},{spot.y.to_fixed(1)}"
    })
    .join(" ")

  <g style.color={step.card.letter.ink}>
    <polyline class="casing" points={@points}/>
    <polyline class="leg" points={@points}/>
    <circle class="stop" cx={step.from.x} cy={step.from.y} r="8"/>
  </g>
}

view Label(letter: Letter, spot: Spot) {
  <g style.color={letter.ink}>
    <circle class="label" cx={spot.x} cy={spot.y} r="16"/>
    <text x={spot.x} y={spot.y + 7.0}>{letter.label}</text>
  </g>
}
