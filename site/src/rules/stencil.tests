import ./spot { Pin }

type Nudge = Int where -15 <= it <= 15

test "a stencil agrees with measuring to every spot" (pins: List<Pin>, right: Nudge, down: Nudge) {
  spots = pins.map(pin => pin.spot())
  stencil = Stencil(spots)
  for near in spots {
    probe = Spot { x: near.x + F64(right) * 0.9, y: near.y + F64(down) * 0.9 }
    gap = spots.map(it => max((it.x - probe.x).abs(), (it.y - probe.y).abs())).min() else continue
    is_inside = 0.0 <= probe.x <= 1000.0 and 0.0 <= probe.y <= 1000.0
    if is_inside and gap <= 5.0 { expect stencil.covers(probe) }
    if not is_inside or gap >= 10.0 { expect not stencil.covers(probe) }
  }
}

test "a spot at one edge doesn't leak round to the other" {
  stencil = Stencil([Spot { x: 1000.0, y: 500.0 }])
  expect stencil.covers(Spot { x: 996.0, y: 500.0 })
  for y in 490..=510 { expect not stencil.covers(Spot { x: 0.0, y: F64(y) }) }
}
