// The last few hops before a footprint, drawn on the sheet.
import ../rules/pace
import ../rules/trail { Step }
import ../state/inquest
import ../state/outing

pub view Route() {
  if outing.run is some(run) and inquest.inspected is some(index) {
    steps = trail.trail(run, index)
    end = run.footprints[index].spot
    <g class="route" aria-hidden="true">
      for i, step in steps key i { <Leg step={step}/> }
      <circle class="casing" cx={end.x} cy={end.y} r="19"/>
      <circle class="end" cx={end.x} cy={end.y} r="19"/>
    </g>
  }
}

view Leg(step: Step) {
  live points = List
    .filled_by(25, i => {
      spot = pace.in_flight(step.card, step.from, F64(i) / 24.0)
      "{spot.x.to_fixed(1)},{spot.y.to_fixed(1)}"
    })
    .join(" ")
  live middle = pace.in_flight(step.card, step.from, 0.45)

  <g style.color={step.card.letter.ink}>
    <polyline class="casing" points={@points}/>
    <polyline class="leg" points={@points}/>
    <circle class="stop" cx={step.from.x} cy={step.from.y} r="8"/>
    <circle class="label" cx={@middle.x} cy={@middle.y} r="16"/>
    <text x={@middle.x} y={@middle.y + 7.0}>{step.card.letter.label}</text>
  </g>
}
