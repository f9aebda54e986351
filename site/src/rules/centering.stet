// Where a shelf stands when it's copied into the workshop's hexagon.
import ./code { hexagon }
import ./hex { Cell }
import ./mug { Mug }
import ./shelf { Shelf }

const middle = Cell { column: 6, row: 3 }

data Shift { columns: Int, rows: Int }

fn moved(cell: Cell, shift: Shift) -> Cell {
  Cell { column: cell.column + shift.columns, row: cell.row + shift.rows }
}

// The same shelf, the same way up, and as near the hexagon's middle as it can be. It's none if the
// shelf fits nowhere in the hexagon.
pub fn centered(original: Shelf) -> Shelf? {
  // No cell or mug is lost, added or turned, and all of them are in the hexagon.
  claim if result is some(copied) {
    code.is_cut_from_hexagon(copied) and any shift: Shift {
      is_moved(original, shift, copied) and is_best(original.cells, shift)
    }
  }

  claim if result is none {
    every shift: Shift { not fits(original.cells, shift) }
  }

  shift = try best_shift(original.cells)
  cells = original.cells.map(cell => moved(cell, shift))
  mugs = original.mugs.map(mug => Mug { body: moved(mug.body, shift), facing: mug.facing })
  shelf.packed(cells, mugs)
}

// The first cell is tried on each of the hexagon's. A tie goes to the highest place, and then the
// leftmost.
fn best_shift(cells: [Cell]) -> Shift? {
  claim if result is some(shift) { is_best(cells, shift) }
  claim if result is none {
    every shift: Shift { not fits(cells, shift) }
  }

  first = cells.first() else return Shift { columns: 0, rows: 0 }
  var places = List<Shift>()
  for i, spot in hexagon {
    // `places` has just those that fit, of the ones that have been tried.
    invariant every shift in places { fits(cells, shift) }
    invariant every shift: Shift {
      every j in 0..i {
        if lands_on(first, shift, hexagon[j]) and fits(cells, shift) { places.has(shift) }
      }
    }

    shift = Shift { columns: spot.column - first.column, rows: spot.row - first.row }
    if is_inside(cells, shift) { places.push(shift) }
  }

  prove every shift: Shift { fits(cells, shift) == places.has(shift) }
  try places.min_by(shift => (off_center(cells, shift), shift.rows, shift.columns))
}

fn is_inside(cells: [Cell], shift: Shift) -> Bool {
  claim result == fits(cells, shift)

  cells.all(cell => hexagon.has(moved(cell, shift)))
}

// This grows with the distance from the middle to the cells' average. It's a whole number, so that
// ties are exact. A row is √3 columns high.
fn off_center(cells: [Cell], shift: Shift) -> Int {
  across = cells.sum(cell => cell.column + shift.columns - middle.column)
  down = cells.sum(cell => cell.row + shift.rows - middle.row)
  across * across + 3 * down * down
}

// What follows is the vocabulary of the claims above.

spec fn lands_on(cell: Cell, shift: Shift, spot: Cell) -> Bool {
  spot.column == cell.column + shift.columns and spot.row == cell.row + shift.rows
}

spec fn is_moved(before: Shelf, shift: Shift, after: Shelf) -> Bool {
  after.cells.size == before.cells.size
    and after.mugs.size == before.mugs.size
    and (every i, cell in before.cells { lands_on(cell, shift, after.cells[i]) })
    and every i, mug in before.mugs {
      lands_on(mug.body, shift, after.mugs[i].body) and after.mugs[i].facing == mug.facing
    }
}

spec fn fits(cells: [Cell], shift: Shift) -> Bool {
  every cell in cells {
    any spot in hexagon { lands_on(cell, shift, spot) }
  }
}

// No other place that fits is nearer the middle, or as near and higher, or else further left.
spec fn is_best(cells: [Cell], shift: Shift) -> Bool {
  fits(cells, shift)
    and (cells.is_empty() or every other: Shift {
      if fits(cells, other) {
        off_center(cells, shift) < off_center(cells, other)
          or (off_center(cells, shift) == off_center(cells, other)
            and (shift.rows < other.rows
              or (shift.rows == other.rows and shift.columns <= other.columns)))
      }
    })
}
