// Packs shelves at random.
import random { Rng }
import ./hex { Cell, Direction }
import ./mug { Mug }
import ./shelf { Shelf }

// The cells of a shelf whose rows have these lengths, and are centered on each other.
pub fn outline(lengths: [Int]) -> List<Cell> {
  widest = lengths.max() else 0
  var cells = List<Cell>()
  for row, length in lengths {
    for i in 0..length { cells.push(Cell { column: widest - length + 2 * i, row }) }
  }

  cells
}

// Adds mugs until there's no room for another.
pub fn fill(edit shelf: Shelf, edit rng: Rng) {
  var places =
    shelf.free_cells().flat_map(body => Direction.all.map(facing => Mug { body, facing }))
  rng.shuffle(edit places)
  for mug in places { _ = shelf.add(mug) }
}

// Takes off the mugs around one cell, and fills the shelf again.
pub fn repack_patch(shelf: Shelf, edit rng: Rng) -> Shelf {
  middle = shelf.cells[rng.below(shelf.cells.size)]
  patch = Direction.all.map(direction => middle.step(direction))
  var repacked = Shelf(shelf.cells)
  for mug in shelf.mugs {
    if not patch.any(cell => mug.covers(cell)) { _ = repacked.add(mug) }
  }

  fill(edit repacked, edit rng)
  repacked
}
