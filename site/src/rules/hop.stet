// The geometry of one hop, and the proof that every hop shrinks distances.
import ./spot { Pin, Spot }

pub type Way = F64 where 0.1 <= it <= 0.9

// How much of the way to its pin a hop carries the flea. The three surds are the ones that the
// dragon, Koch's snowflake and the pentagon need.
pub table Stride | label: Str | way: Way {
  tenth          | "1/10"     | 0.1
  sixth          | "1/6"      | 1.0 / 6.0
  fifth          | "1/5"      | 0.2
  quarter        | "1/4"      | 0.25
  root_two       | "1−1/√2"   | 0.2928932188134524
  third          | "1/3"      | 1.0 / 3.0
  two_fifths     | "2/5"      | 0.4
  root_three     | "1−1/√3"   | 0.4226497308103742
  half           | "1/2"      | 0.5
  three_fifths   | "3/5"      | 0.6
  golden         | "1/φ"      | 0.6180339887498949
  two_thirds     | "2/3"      | 2.0 / 3.0
  three_quarters | "3/4"      | 0.75
  four_fifths    | "4/5"      | 0.8
  nine_tenths    | "9/10"     | 0.9
}

// What a distance is multiplied by.
pub fn Stride.scale(self) -> F64 { 1.0 - @way }

// Degrees round the pin, clockwise.
pub type Turn = Int where -180 <= it <= 180

// The degrees between the Turn slider's notches. A player can set no other turn, so a surprise or a
// link mustn't ask for one.
pub const turn_step = 5

pub type Share = F64 where 0.0 <= it <= 1.0

// How much is kept of the flea's distance to the left or right of the pin.
pub table Width  | label: Str   | share: Share {
  flat           | "flat"       | 0.0
  quarter        | "1/4 width"  | 0.25
  half           | "1/2 width"  | 0.5
  three_quarters | "3/4 width"  | 0.75
  full           | "full width" | 1.0
}

// The prover can't see inside sin and cos. So each whole degree is worked out when the page is
// built, and is checked then neither to stretch nor to shrink anything.
data Heading { cos: F64, sin: F64 }
  where cos.abs() <= 1.0 and sin.abs() <= 1.0 and 0.999999 <= cos * cos + sin * sin <= 1.000001

const headings: List<Heading> = List.filled_by(360, degrees => {
  angle = F64(degrees).to_radians()
  Heading { cos: angle.cos(), sin: angle.sin() }
})

// A hop first multiplies the flea's offset to the right of the pin by `across`, which is negative
// for a mirror. Then it multiplies the whole offset by the complex number `real + imaginary·i`.
pub type Hop {
  pub readonly pin: Spot,
  pub readonly across: F64,
  pub readonly real: F64,
  pub readonly imaginary: F64,
}
  claim 0.0 <= @pin.x <= 1000.0 and 0.0 <= @pin.y <= 1000.0
  claim @across.abs() <= 1.0
  claim @real.abs() <= 1.0 and @imaginary.abs() <= 1.0
  claim @real * @real + @imaginary * @imaginary <= 0.811

pub fn Hop.new(
  pin: Pin,
  stride: Stride,
  turn: Turn,
  width: Width = :full,
  is_mirrored: Bool = false,
) -> Hop {
  // It's about that pin, and leaves just the part of the way that its stride doesn't go.
  spec left = 1.0 - stride.way
  claim result.pin.x == F64(pin.x) and result.pin.y == F64(pin.y)
  claim (result.real * result.real + result.imaginary * result.imaginary - left * left).abs()
    <= 2e-6

  claim result.across == if is_mirrored { -width.share } else { width.share }

  heading = headings[turn.floor_mod(360)]
  scale = stride.scale()
  (real, imaginary) = (scale * heading.cos, scale * heading.sin)
  prove 0.09 <= scale <= 0.9001
  spec length = heading.cos * heading.cos + heading.sin * heading.sin
  prove (real * real + imaginary * imaginary - scale * scale * length).abs() <= 1e-9
  prove scale * scale * length <= 0.8105
  across = if is_mirrored { -width.share } else { width.share }
  Hop { pin: pin.spot(), across, real, imaginary }
}

// Where this hop takes a flea that stands at `from`.
pub fn Hop.carry(self, from: Spot) -> Spot {
  (dx, dy) = (@across * (from.x - @pin.x), from.y - @pin.y)
  Spot { x: @pin.x + (@real * dx - @imaginary * dy), y: @pin.y + (@imaginary * dx + @real * dy) }
}

// Where a flea stood, if this hop took it to `to`. Returns none for a flat hop, which lands a whole
// row of spots on one.
pub fn Hop.carry_back(self, to: Spot) -> Spot? {
  if @across == 0.0 { return none }
  narrowed = @swing_back(to)
  Spot { x: @pin.x + (narrowed.x - @pin.x) / @across, y: narrowed.y }
}

// Undoes the stride and the turn, but not the width or the mirror.
pub fn Hop.swing_back(self, to: Spot) -> Spot {
  (dx, dy) = (to.x - @pin.x, to.y - @pin.y)
  factor = @real * @real + @imaginary * @imaginary
  Spot {
    x: @pin.x + (@real * dx + @imaginary * dy) / factor,
    y: @pin.y + (@real * dy - @imaginary * dx) / factor,
  }
}

// Whether a spot is within fifty sheets of the origin. The flea never gets further than that.
pub fn is_in_range(spot: Spot) -> Bool {
  spot.x.abs() <= 5e4 and spot.y.abs() <= 5e4 and spot.x * spot.x + spot.y * spot.y <= 2.5e9
}

// Two fleas that make the same hop land at most 0.906 times as far apart as they were, since that's
// the root of 0.82. The 0.01 is for rounding, and is the square of a ten-thousandth of the sheet.
pub proof fn shrinks_distances(hop: Hop, a: Spot, b: Spot) {
  require is_in_range(a), is_in_range(b)
  claim hop.carry(a).squared_distance(hop.carry(b)) <= 0.82 * a.squared_distance(b) + 0.01

  // Narrowing and mirroring move no two spots apart. Then multiplying by a complex number
  // multiplies each squared distance by its squared length.
  factor = hop.real * hop.real + hop.imaginary * hop.imaginary
  apart = narrowed_square(hop.across, a.x - b.x, a.y - b.y)
  narrowing_never_stretches(hop.across, a.x - b.x, a.y - b.y)
  prove (hop.carry(a).squared_distance(hop.carry(b)) - factor * apart).abs() <= 1e-3
}

// The squared length of an offset, once its part to the right has been multiplied by `across`.
pub spec fn narrowed_square(across: F64, right: F64, down: F64) -> F64 {
  (across * right) * (across * right) + down * down
}

proof fn narrowing_never_stretches(across: F64, right: F64, down: F64) {
  require across.abs() <= 1.0, right.abs() <= 1e5, down.abs() <= 1e5
  claim 0.0 <= narrowed_square(across, right, down) <= right * right + down * down + 1e-4
}

// No hop can throw the flea out of range, so the rule above holds wherever it goes.
pub proof fn stays_in_range(hop: Hop, from: Spot) {
  require is_in_range(from)
  claim is_in_range(hop.carry(from))

  // This is the triangle inequality, by way of the pin. At the edge of the range, the hop takes off
  // more than the detour adds.
  to = hop.carry(from)
  factor = hop.real * hop.real + hop.imaginary * hop.imaginary
  before = from.squared_distance(hop.pin)
  after = to.squared_distance(hop.pin)
  cross = from.x * hop.pin.x + from.y * hop.pin.y
  pin_squared = hop.pin.x * hop.pin.x + hop.pin.y * hop.pin.y
  prove (before - (from.x * from.x + from.y * from.y - 2.0 * cross + pin_squared)).abs() <= 1e-3
  prove 0.0 <= before <= 2.71e9
  narrowed = narrowed_square(hop.across, from.x - hop.pin.x, from.y - hop.pin.y)
  narrowing_never_stretches(hop.across, from.x - hop.pin.x, from.y - hop.pin.y)
  prove 0.0 <= narrowed <= 2.711e9
  prove (after - factor * narrowed).abs() <= 1e-3
  prove after <= 2.2e9
  prove (to.x - hop.pin.x).abs() <= 47000.0
  prove (to.y - hop.pin.y).abs() <= 47000.0
  offset = (to.x - hop.pin.x) * hop.pin.x + (to.y - hop.pin.y) * hop.pin.y
  prove offset <= 9.5e7
  prove (to.x * to.x + to.y * to.y - (after + 2.0 * offset + pin_squared)).abs() <= 1e-2
}
