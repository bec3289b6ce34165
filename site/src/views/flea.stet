// The flea itself, on the paper or in the air.
import ../rules/pace
import ../rules/run { Run, start }
import ../rules/spot { Spot }
import ../state/outing

pub view Flea() {
  if outing.run is some(run) {
    // A run that ended off the sheet would leave the flea sitting on the report or the cards.
    if outing.is_finished and not run.spot().is_on_sheet() { return }

    card = run.next_card()
    from = run.spot()
    to = card.hop().carry(from)
    part = outing.airborne
    if outing.is_followed and part > 0.0 {
      <line
        class="aim"
        x1={from.x}
        y1={from.y}
        x2={card.pin.x}
        y2={card.pin.y}
        stroke={card.letter.ink}
      />
    }
    <Body
      spot={pace.in_flight(card, from, part)}
      lift={4.0 * part * (1.0 - part) * (25.0 + 0.25 * from.distance(to))}
      faces_left={to.x < from.x}
      is_blurred={not outing.is_followed and run.hops() > 150}
    />
  } else {
    <Body spot={start} lift={0.0} faces_left={false} is_blurred={false}/>
  }
}

// The flea is drawn from the side, facing right, with its feet at the origin.
view Body(spot: Spot, lift: F64, faces_left: Bool, is_blurred: Bool) {
  <g class="flea" class.blurred={is_blurred} transform="translate({spot.x} {spot.y})">
    <ellipse class="shadow" rx={20.0 - min(lift / 12.0, 10.0)} ry="4"/>
    <g transform="translate(0 {0.0 - lift}) scale({if faces_left { -1.25 } else { 1.25 }} 1.25)">
      <path
        class="legs"
        d={
          if lift > 8.0 {
            "M-5-14 -14-4 -25 3 -33 5 M3-12 0-3 -6 3 M10-14 15-8 21-9"
          } else {
            "M-5-14 3-7 -13-4 -19 0 M3-12 8-6 3 0 M10-14 16-8 15 0"
          }
        }
      />
      <path class="shell" d="M-22-15 C-23-33 2-39 13-27 C17-19 8-10 -4-9 C-12-8 -19-10 -22-15Z"/>
      <path
        class="bands"
        d="M-15-27 Q-12-19 -15-11 M-8-31 Q-4-20 -8-10 M-1-32 Q3-22 0-11 M6-31 Q9-23 7-14"
      />
      <path class="shell" d="M10-29 C19-31 25-23 22-16 C17-14 10-17 10-29Z"/>
      <path
        class="legs thin"
        d="M22-17 24-11 M17-28 Q20-36 27-36 M-21-22 -27-25 M-16-29 -21-34 M-8-33 -11-38"
      />
      <circle class="eye" cx="18" cy="-23" r="2.6"/>
      <circle cx="18.8" cy="-23" r="1.2"/>
    </g>
  </g>
}
