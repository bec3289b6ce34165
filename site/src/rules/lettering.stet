// Where the letters of a trail are written.
import ./pace
import ./spot { Spot }
import ./trail { Step }

// With their middles this far apart, two letters don't touch, and nor do a letter and the ring.
const room = 39.0

// A spot for each step's letter. It's near the middle of the hop, unless the ring round `end` or an
// earlier letter is in the way.
pub fn letter_spots(steps: [Step], end: Spot) -> List<Spot> {
  claim result.size == steps.size
  claim every spot in result { spot.distance(end) >= 39.0 }
  claim every later in 0..result.size {
    every earlier in 0..later { result[later].distance(result[earlier]) >= 39.0 }
  }

  var taken: List<Spot> = [end]
  for step in steps {
    taken.push(clear_spot_near(pace.in_flight(step.card, step.from, 0.45), taken))
  }

  taken[1..]
}

// Looks in wider and wider circles, starting from the top of each.
fn clear_spot_near(wanted: Spot, taken: [Spot]) -> Spot {
  claim every other in taken { result.distance(other) >= 39.0 }

  // A letter is never pushed off the sheet, where it wouldn't be drawn.
  claim if wanted.is_on_sheet() { result.is_on_sheet() }

  var reach = 0.0
  loop {
    for degrees in 0..360 by 30 {
      angle = F64(degrees).to_radians()
      spot = Spot { x: wanted.x + reach * angle.sin(), y: wanted.y - reach * angle.cos() }
      if wanted.is_on_sheet() and not spot.is_on_sheet() { continue }
      if taken.all(other => spot.distance(other) >= room) { return spot }
    }

    reach += 2.0
  }
}
