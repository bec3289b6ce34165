// A quick way to ask whether a spot is close to any of thousands of others.
import ./spot { Spot, sheet_size }

const cell_size = 3

// How many cells away a spot can be and still count as close.
pub type Reach = Int where 1 <= it <= margin

// There are spare cells at each edge, so that a spot on the very edge has neighbors all round.
const margin = 2
const cells_across = sheet_size / cell_size + 1 + 2 * margin

// The cells of a fine grid that have a spot in them or within reach.
pub type Stencil { cells: List<Bool> }
  claim @cells.size == cells_across * cells_across

pub fn Stencil.new(spots: [Spot], reach: Reach) -> Stencil {
  claim every probe: Spot { result.covers(probe) == is_close_to_any(probe, spots, reach) }

  var cells = List.filled(cells_across * cells_across, false)
  for at, spot in spots {
    invariant every cell in 0..cells.size {
      cells[cell] == (any done in spots[..at] { reaches(done, cell, reach) })
    }

    middle = cell_of(spot) else continue
    mark_around(edit cells, middle, reach)
  }

  Stencil { cells }
}

// True if one of the spots is within `reach` cells' width each way, and false if all are a whole
// cell further than that. Nothing off the sheet is ever covered.
pub fn Stencil.covers(self, spot: Spot) -> Bool { cell_of(spot) is some(cell) and @cells[cell] }

fn cell_of(spot: Spot) -> Int? {
  claim (result is none) == not spot.is_on_sheet()
  claim if result is some(cell) {
    is_inner(cell)
      and column_of(cell) == square_of(spot.x) + margin
      and row_of(cell) == square_of(spot.y) + margin
  }

  if not spot.is_on_sheet() { return none }

  // No spot on the sheet falls in a margin.
  prove 0.0 <= (spot.x / 3.0).floor() <= 333.0
  prove 0.0 <= (spot.y / 3.0).floor() <= 333.0
  column = (spot.x / F64(cell_size)).floor().to_int_clamped() + margin
  row = (spot.y / F64(cell_size)).floor().to_int_clamped() + margin
  row * cells_across + column
}

fn mark_around(edit cells: [Bool], middle: Int, reach: Reach) {
  proved require cells.size == cells_across * cells_across and is_inner(middle)
  claim every cell in 0..cells.size {
    cells[cell] == ((old cells)[cell] or is_around(cell, middle, reach))
  }

  for row in -reach..reach + 1 {
    invariant every cell in 0..cells.size {
      cells[cell]
        == ((old cells)[cell]
          or (is_around(cell, middle, reach) and row_of(cell) < row_of(middle) + row))
    }

    for column in -reach..reach + 1 { cells[middle + row * cells_across + column] = true }
  }
}

spec fn row_of(cell: Int) -> Int { cell / cells_across }

spec fn column_of(cell: Int) -> Int { cell % cells_across }

// Whether a cell is clear of the margins.
spec fn is_inner(cell: Int) -> Bool {
  margin <= row_of(cell) < cells_across - margin
    and margin <= column_of(cell) < cells_across - margin
}

spec fn is_around(cell: Int, middle: Int, reach: Int) -> Bool {
  (row_of(cell) - row_of(middle)).abs() <= reach
    and (column_of(cell) - column_of(middle)).abs() <= reach
}

spec fn reaches(spot: Spot, cell: Int, reach: Int) -> Bool {
  cell_of(spot) is some(middle) and is_around(cell, middle, reach)
}

// Which square of 3 units a coordinate is in.
spec fn square_of(coordinate: F64) -> Int { (coordinate / 3.0).floor().to_int_clamped() }

// This is what a stencil means by close, without its grid.
pub spec fn are_close(a: Spot, b: Spot, reach: Int) -> Bool {
  a.is_on_sheet()
    and b.is_on_sheet()
    and (square_of(a.x) - square_of(b.x)).abs() <= reach
    and (square_of(a.y) - square_of(b.y)).abs() <= reach
}

pub spec fn is_close_to_any(probe: Spot, spots: [Spot], reach: Int) -> Bool {
  any spot in spots { are_close(probe, spot, reach) }
}

// Spots that are `reach` squares apart or less, both across and down, are close. Those that are a
// whole square further either way aren't. The millionth of a unit is for rounding.
pub proof fn closeness_is_distance(a: Spot, b: Spot, reach: Reach) {
  require a.is_on_sheet(), b.is_on_sheet()

  spec gap = max((a.x - b.x).abs(), (a.y - b.y).abs())
  claim if gap <= 3.0 * F64(reach) - 1e-6 { are_close(a, b, reach) }
  claim if gap >= 3.0 * F64(reach + 1) + 1e-6 { not are_close(a, b, reach) }
}
