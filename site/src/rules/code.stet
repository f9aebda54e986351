// A shelf that's cut from the workshop's hexagon, written as a link gives it. The rows are joined
// by `-`. A cell is `x` if it's cut away, `o` if it has no body, or 1 to 6 for the way that its
// body's handle points.
import ./hex { Cell, Direction }
import ./mug { Mug }
import ./packer
import ./shelf { Shelf }

part proofs/code

pub const hexagon: List<Cell> = packer.outline([4, 5, 6, 7, 6, 5, 4])

// The cell that each character of a code stands for, or none for the `-` between two rows.
const spots: List<Cell?> = with_row_breaks(hexagon)

fn with_row_breaks(cells: [Cell]) -> List<Cell?> {
  var all = List<Cell?>()
  for i, cell in cells {
    if i > 0 and cell.row != cells[i - 1].row { all.push(none) }
    all.push(cell)
  }

  all
}

table digit(facing: Direction) -> Ascii {
  :east       => '1'
  :south_east => '2'
  :south_west => '3'
  :west       => '4'
  :north_west => '5'
  :north_east => '6'
}

fn mark_at(shelf: Shelf, spot: Cell?) -> Ascii {
  claim (result == '-') == (spot is none)
  claim if spot is some(cell) {
    (result == 'x') == not shelf.cells.has(cell) and every facing: Direction {
      (result == digit(facing)) == shelf.mugs.has(Mug { body: cell, facing })
    }
  }

  cell = spot else return '-'
  if not shelf.cells.has(cell) { return 'x' }
  mug = shelf.mugs.first_where(it => it.body == cell) else return 'o'
  digit(mug.facing)
}

pub fn write(shelf: Shelf) -> Text {
  claim is_code_of(result, shelf)

  var code = ""
  for spot in spots { code.push(mark_at(shelf, spot)) }

  code
}

// Mugs are numbered in reading order. It's none if the code is malformed, or its mugs don't fit.
pub fn read(code: Str) -> Shelf? {
  // A shelf has only one code, so none can be read from a malformed one.
  claim if result is some(shelf) { is_code_of(code, shelf) and is_cut_from_hexagon(shelf) }
  claim if result is some(shelf) { is_in_reading_order(shelf.mugs) }

  // Any shelf's code gives just that shelf.
  claim every drawn: Shelf {
    if is_code_of(code, drawn) and is_cut_from_hexagon(drawn) {
      result is some(shelf) and has_just(drawn, shelf.cells, shelf.mugs)
    }
  }

  if code.size != spots.size { return none }
  var cells = List<Cell>(), mugs = List<Mug>()
  for i, spot in spots {
    invariant is_read_to(code, i, cells, mugs)

    mark = code[i]
    if (mark == '-') != (spot is none) { return none }
    cell = spot else continue
    if mark == 'x' { continue }
    cells.push(cell)
    if mark == 'o' { continue }
    mugs.push(Mug { body: cell, facing: try Direction.all.first_where(it => digit(it) == mark) })
  }

  proof is_written_back(code, cells, mugs)
  proof finds_all(code, cells, mugs)
  shelf.packed(cells, mugs)
}

// What follows is the vocabulary of the claims above.

spec fn is_code_of(code: Str, shelf: Shelf) -> Bool {
  code.size == spots.size and every i, spot in spots { code[i] == mark_at(shelf, spot) }
}

pub spec fn is_cut_from_hexagon(shelf: Shelf) -> Bool {
  every cell in shelf.cells { hexagon.has(cell) }
}

// The shelf has just these cells and these mugs, in any order.
pub spec fn has_just(shelf: Shelf, cells: [Cell], mugs: [Mug]) -> Bool {
  (every cell: Cell { shelf.cells.has(cell) == cells.has(cell) })
    and every mug: Mug { shelf.mugs.has(mug) == mugs.has(mug) }
}

spec fn is_before(a: Cell, b: Cell) -> Bool {
  a.row < b.row or (a.row == b.row and a.column < b.column)
}

spec fn is_in_reading_order(mugs: [Mug]) -> Bool {
  every i in 0..mugs.size {
    every j in 0..i { is_before(mugs[j].body, mugs[i].body) }
  }
}
