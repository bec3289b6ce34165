import ./building { deck_of }
import ./deck { Card, Deck }
import ./fixtures { run_of }
import ./spot { Pin }

// The letters for the last of this many hops, by a single card that goes half way to its pin.
fn spots_toward(pin: Pin, hops: Size) -> List<Spot> {
  run = run_of(deck_of([Card { letter: :a, pin }]), hops)
  letter_spots(trail.trail(run, hops - 1), run.spot())
}

test "a letter stays on its hop unless something is in the way" {
  // The flea goes from 440 across to 220, and then to 110. A letter is 0.5^0.45 as far from the pin
  // as its hop began, so the second is 51 from the ring.
  places = spots_toward(Pin { x: 0, y: 620 }, 2).map(spot => (spot.x.round(), spot.y.round()))
  expect places == [(322.0, 620.0), (161.0, 620.0)]

  // The third would be 25.5 from the ring, at 55 across, so it moves 14 further off.
  third = spots_toward(Pin { x: 0, y: 620 }, 3)[2]
  expect (third.x.round(), third.y.round()) == (95.0, 620.0)
}

test "letters that are piled on one spot at the sheet's edge spread out, and stay on it" {
  pin = Pin { x: each(0, 500, 1000), y: each(0, 500, 1000) }
  spots = spots_toward(pin, each(20, 2000))
  for at, spot in spots {
    expect spot.is_on_sheet()
    expect 38.9 < spot.distance(pin.spot()) < 100.0
    expect spots[..at].all(other => other.distance(spot) >= 39.0)
  }
}
