fn lands_at(hop: Hop, from: Spot, x: F64, y: F64) -> Bool {
  hop.carry(from).distance(Spot { x, y }) < 1e-6
}

test "a hop goes part of the way toward its pin" {
  pin = Pin { x: 900, y: 300 }
  from = Spot { x: 300.0, y: 600.0 }
  expect lands_at(Hop(pin, :half, 0), from, 600.0, 450.0)
  expect lands_at(Hop(pin, :two_thirds, 0), from, 700.0, 400.0)
}

test "a positive turn is clockwise on the screen" {
  pin = Pin { x: 500, y: 500 }
  noon = Spot { x: 500.0, y: 100.0 }
  expect lands_at(Hop(pin, :half, 90), noon, 700.0, 500.0)
  expect lands_at(Hop(pin, :half, -90), noon, 300.0, 500.0)
  expect lands_at(Hop(pin, :half, 180), noon, 500.0, 700.0)
}

test "the strides are in order, and each is what its label says" {
  for i in 1..Stride.all.size { expect Stride.all[i - 1].way < Stride.all[i].way }
  for stride in Stride.all {
    (top, bottom) = stride.label.cut('/')
    if top.to_float() is some(above) and bottom?.to_float() is some(below) {
      expect stride.way.is_near(above / below, 1e-12)
    }
  }

  expect Stride.root_two.way.is_near(1.0 - 1.0 / (2.0).sqrt(), 1e-12)
  expect Stride.root_three.way.is_near(1.0 - 1.0 / (3.0).sqrt(), 1e-12)
  expect Stride.golden.way.is_near(2.0 / (1.0 + (5.0).sqrt()), 1e-12)
}

test "distances shrink by just the stride" (pin: Pin, stride: Stride, turn: Turn, a: Pin, b: Pin) {
  hop = Hop(pin, stride, turn)
  apart = hop.carry(a.spot()).distance(hop.carry(b.spot()))
  expect apart.is_near((1.0 - stride.way) * a.spot().distance(b.spot()), 1e-6)
}

test "a hop narrows and mirrors first, and then goes its way and turns" {
  pin = Pin { x: 500, y: 500 }
  from = Spot { x: 440.0, y: 620.0 }
  for (width, plain, mirrored) in [
    (Width.flat, 500.0, 500.0),
    (Width.quarter, 492.5, 507.5),
    (Width.half, 485.0, 515.0),
    (Width.three_quarters, 477.5, 522.5),
    (Width.full, 470.0, 530.0),
  ] {
    expect lands_at(Hop(pin, :half, 90, width: width), from, 440.0, plain)
    expect lands_at(Hop(pin, :half, 90, width: width, is_mirrored: true), from, 440.0, mirrored)
  }
}

test "carrying back undoes any hop but a flat one" (
  pin: Pin,
  stride: Stride,
  turn: Turn,
  width: Width,
  is_mirrored: Bool,
  from: Pin,
) {
  hop = Hop(pin, stride, turn, width: width, is_mirrored: is_mirrored)
  to = hop.carry(from.spot())
  if width == :flat {
    expect hop.carry_back(to) is none
    expect hop.swing_back(to).distance(Pin { x: pin.x, y: from.y }.spot()) < 1e-6
  } else {
    expect hop.carry_back(to) is some(back) and back.distance(from.spot()) < 1e-6
  }
}
