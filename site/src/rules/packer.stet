// Packs shelves at random.
import random { Rng }
import ./hex { Cell, Direction }
import ./mug { Mug }
import ./shelf { Shelf }

// The cells of a shelf whose rows have these lengths, and are centered on each other.
pub fn outline(lengths: [Int]) -> List<Cell> {
  widest = lengths.max() else 0
  var cells = List<Cell>()
  for row, length in lengths {
    for i in 0..length { cells.push(Cell { column: widest - length + 2 * i, row }) }
  }

  cells
}

// Adds mugs until there's no room for another.
pub fn fill(edit shelf: Shelf, edit rng: Rng) {
  claim shelf.find_room() is none
  claim shelf.cells == old shelf.cells and (old shelf.mugs).is_prefix_of(shelf.mugs)

  var places = places_on(shelf)
  rng.shuffle(edit places)
  for i, mug in places {
    invariant shelf.cells == old shelf.cells and (old shelf.mugs).is_prefix_of(shelf.mugs)
    invariant every j in 0..i { not fits(shelf, places[j]) }

    _ = shelf.add(mug)
  }

  prove if shelf.find_room() returns found and found is some(room) {
    fits(shelf, room) and is_free(old shelf, room.body) and places.has(room)
  }
}

// Every mug that could stand on a free cell, whether or not its handle would fit.
fn places_on(shelf: Shelf) -> List<Mug> {
  claim every mug: Mug { not is_free(shelf, mug.body) or result.has(mug) }

  free = shelf.free_cells()
  var places = List<Mug>()
  for i, body in free {
    invariant every mug: Mug { not free[..i].has(mug.body) or places.has(mug) }

    for facing in Direction.all { places.push(Mug { body, facing }) }
  }

  places
}

// This is `has_room_for`, but with no sum that could overflow.
spec fn fits(shelf: Shelf, mug: Mug) -> Bool {
  is_free(shelf, mug.body) and any cell in shelf.cells {
    cell.column == mug.body.column + mug.facing.columns
      and cell.row == mug.body.row + mug.facing.rows
      and is_free(shelf, cell)
  }
}

spec fn is_free(shelf: Shelf, cell: Cell) -> Bool {
  shelf.cells.has(cell) and every mug in shelf.mugs { not mug.covers(cell) }
}

// Takes off the mugs around one cell, and fills the shelf again.
pub fn repack_patch(shelf: Shelf, edit rng: Rng) -> Shelf {
  middle = shelf.cells[rng.below(shelf.cells.size)]
  patch = Direction.all.map(direction => middle.step(direction))
  var repacked = Shelf(shelf.cells)
  for mug in shelf.mugs {
    if not patch.any(cell => mug.covers(cell)) { _ = repacked.add(mug) }
  }

  fill(edit repacked, edit rng)
  repacked
}
