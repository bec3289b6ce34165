// Places on the paper.

// The sheet is a square with this many units to a side. The origin is its top left corner.
pub const sheet_size = 1000

// A place where the flea can land, which may be off the sheet.
pub data Spot { x: F64, y: F64 }

pub fn Spot.squared_distance(self, other: Spot) -> F64 {
  (@x - other.x) * (@x - other.x) + (@y - other.y) * (@y - other.y)
}

pub fn Spot.distance(self, other: Spot) -> F64 { @squared_distance(other).sqrt() }

pub fn Spot.is_on_sheet(self) -> Bool {
  0.0 <= @x <= F64(sheet_size) and 0.0 <= @y <= F64(sheet_size)
}

// The least and the greatest of some distances across, or of some distances down.
pub fn extent(numbers: [F64]) -> (F64, F64) {
  (numbers.min() else panic("there are no spots"), numbers.max() else panic("there are no spots"))
}

pub type Coordinate = Int where 0 <= it <= sheet_size

// A place where a pin can stand, which is always on the sheet.
pub data Pin { x: Coordinate, y: Coordinate }

pub fn Pin.spot(self) -> Spot { Spot { x: F64(@x), y: F64(@y) } }
