import ./spot { Pin }

type Nudge = Int where -12 <= it <= 12

test "a stencil agrees with measuring to every spot" (
  pins: List<Pin>,
  right: Nudge,
  down: Nudge,
  reach: Reach,
) {
  spots = pins.map(pin => pin.spot())
  stencil = Stencil(spots, reach)
  for near in spots {
    probe = Spot { x: near.x + F64(right) * 0.9, y: near.y + F64(down) * 0.9 }
    gap = spots.map(it => max((it.x - probe.x).abs(), (it.y - probe.y).abs())).min() else continue
    is_inside = 0.0 <= probe.x <= 1000.0 and 0.0 <= probe.y <= 1000.0
    if is_inside and gap <= 3.0 * F64(reach) { expect stencil.covers(probe) }
    if not is_inside or gap >= 3.0 * F64(reach + 1) { expect not stencil.covers(probe) }
  }
}

test "a spot at one edge doesn't leak round to the other" {
  stencil = Stencil([Spot { x: 1000.0, y: 500.0 }], 2)
  expect stencil.covers(Spot { x: 998.0, y: 500.0 })
  for y in 490..=510 { expect not stencil.covers(Spot { x: 0.0, y: F64(y) }) }
}
