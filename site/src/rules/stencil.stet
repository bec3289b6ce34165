// A quick way to ask whether a spot is close to any of thousands of others.
import ./spot { Spot, sheet_size }

const cell_size = 5.0

// There's a spare cell at each edge, so that a spot on the very edge has neighbors all round.
const cells_across = sheet_size / 5 + 3

// The cells of a fine grid that have a spot in them or beside them.
pub type Stencil { cells: List<Bool> }
  claim @cells.size == cells_across * cells_across

pub fn Stencil.new(spots: [Spot]) -> Stencil {
  var cells = List.filled(cells_across * cells_across, false)
  for spot in spots {
    middle = cell_of(spot) else continue
    for row in -1..=1 {
      for column in -1..=1 { cells[middle + row * cells_across + column] = true }
    }
  }

  Stencil { cells }
}

// True if one of the spots is within 5 units each way, and false if none is within 10. Nothing off
// the sheet is ever covered.
pub fn Stencil.covers(self, spot: Spot) -> Bool { cell_of(spot) is some(cell) and @cells[cell] }

fn cell_of(spot: Spot) -> Int? {
  if not spot.is_on_sheet() { return none }
  column = (spot.x / cell_size).floor().to_int_clamped() + 1
  row = (spot.y / cell_size).floor().to_int_clamped() + 1
  row * cells_across + column
}
