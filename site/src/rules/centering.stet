// Where a shelf stands when it's copied into the workshop's hexagon.
import ./code { hexagon }
import ./hex { Cell }
import ./mug { Mug }
import ./shelf { Shelf }

const middle = Cell { column: 6, row: 3 }

data Shift { columns: Int, rows: Int }

fn moved(cell: Cell, shift: Shift) -> Cell {
  Cell { column: cell.column + shift.columns, row: cell.row + shift.rows }
}

// The same shelf, the same way up, and as near the hexagon's middle as it can be. It's none if the
// shelf fits nowhere in the hexagon.
pub fn centered(original: Shelf) -> Shelf? {
  shift = try best_shift(original.cells)
  cells = original.cells.map(cell => moved(cell, shift))
  mugs = original.mugs.map(mug => Mug { body: moved(mug.body, shift), facing: mug.facing })
  shelf.packed(cells, mugs)
}

// The first cell is tried on each of the hexagon's. Those are in reading order, so a tie goes to
// the highest place, and then the leftmost.
fn best_shift(cells: [Cell]) -> Shift? {
  first = cells.first() else return Shift { columns: 0, rows: 0 }
  try hexagon
    .map(spot => Shift { columns: spot.column - first.column, rows: spot.row - first.row })
    .filter(shift => cells.all(cell => hexagon.has(moved(cell, shift))))
    .min_by(shift => off_center(cells, shift))
}

// This grows with the distance from the middle to the cells' average. It's a whole number, so that
// ties are exact. A row is √3 columns high.
fn off_center(cells: [Cell], shift: Shift) -> Int {
  across = cells.sum(cell => cell.column + shift.columns - middle.column)
  down = cells.sum(cell => cell.row + shift.rows - middle.row)
  across * across + 3 * down * down
}
