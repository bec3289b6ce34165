// How the flea moves between its footprints, and how fast.
import ./deck { Card }
import ./spot { Spot }

const top_speed = 12_000.0

// Hops a second. The first few are slow enough to follow, and a whole run takes about 15 seconds.
pub fn speed(hops_made: Size) -> F64 {
  made = F64(hops_made)
  gathering = 1.1 + 0.15 * made + 0.015 * made * made
  min(gathering, min(1.1 + 1.2 * made, top_speed))
}

pub fn is_slow_enough_to_follow(hops_made: Size) -> Bool { speed(hops_made) < 6.0 }

// Where the flea is when it's `part` of the way through a hop. It spirals in if the card turns, and
// is narrowed or mirrored little by little on the way.
pub fn in_flight(card: Card, from: Spot, part: F64) -> Spot {
  pin = card.pin.spot()
  scale = card.stride.scale().pow(part)
  across = 1.0 + (card.hop().across - 1.0) * part
  (dx, dy) = (across * (from.x - pin.x), from.y - pin.y)
  angle = dy.atan2(dx) + F64(card.turn).to_radians() * part
  radius = scale * dx.hypot(dy)
  Spot { x: pin.x + radius * angle.cos(), y: pin.y + radius * angle.sin() }
}
