// A quick way to ask whether a spot is close to any of thousands of others.
import ./spot { Spot, sheet_size }

const cell_size = 3

// How many cells away a spot can be and still count as close.
pub type Reach = Int where 1 <= it <= margin

// There are spare cells at each edge, so that a spot on the very edge has neighbors all round.
const margin = 2
const cells_across = sheet_size / cell_size + 1 + 2 * margin

// The cells of a fine grid that have a spot in them or within reach.
pub type Stencil { cells: List<Bool> }
  claim @cells.size == cells_across * cells_across

pub fn Stencil.new(spots: [Spot], reach: Reach) -> Stencil {
  var cells = List.filled(cells_across * cells_across, false)
  for spot in spots {
    middle = cell_of(spot) else continue
    for row in -reach..=reach {
      for column in -reach..=reach { cells[middle + row * cells_across + column] = true }
    }
  }

  Stencil { cells }
}

// True if one of the spots is within `reach` cells' width each way, and false if all are a whole
// cell further than that. Nothing off the sheet is ever covered.
pub fn Stencil.covers(self, spot: Spot) -> Bool { cell_of(spot) is some(cell) and @cells[cell] }

fn cell_of(spot: Spot) -> Int? {
  if not spot.is_on_sheet() { return none }
  column = (spot.x / F64(cell_size)).floor().to_int_clamped() + margin
  row = (spot.y / F64(cell_size)).floor().to_int_clamped() + margin
  row * cells_across + column
}
