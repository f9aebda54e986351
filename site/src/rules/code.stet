// A shelf that's cut from the workshop's hexagon, written as a link gives it. The rows are joined
// by `-`. A cell is `x` if it's cut away, `o` if it has no body, or 1 to 6 for the way that its
// body's handle points.
import ./hex { Cell, Direction }
import ./mug { Mug }
import ./packer
import ./shelf { Shelf }

pub const hexagon: List<Cell> = packer.outline([4, 5, 6, 7, 6, 5, 4])

// The cell that each character of a code stands for, or none for the `-` between two rows.
const spots: List<Cell?> = with_row_breaks(hexagon)

fn with_row_breaks(cells: [Cell]) -> List<Cell?> {
  var all = List<Cell?>()
  for i, cell in cells {
    if i > 0 and cell.row != cells[i - 1].row { all.push(none) }
    all.push(cell)
  }

  all
}

table digit(facing: Direction) -> Ascii {
  :east       => '1'
  :south_east => '2'
  :south_west => '3'
  :west       => '4'
  :north_west => '5'
  :north_east => '6'
}

fn mark_at(shelf: Shelf, spot: Cell?) -> Ascii {
  cell = spot else return '-'
  if not shelf.cells.has(cell) { return 'x' }
  mug = shelf.mugs.first_where(it => it.body == cell) else return 'o'
  digit(mug.facing)
}

pub fn write(shelf: Shelf) -> Text {
  var code = ""
  for spot in spots { code.push(mark_at(shelf, spot)) }
  code
}

// Mugs are numbered in reading order. It's none if the code is malformed, or its mugs don't fit.
pub fn read(code: Str) -> Shelf? {
  if code.size != spots.size { return none }
  var cells = List<Cell>(), mugs = List<Mug>()
  for i, spot in spots {
    mark = code[i]
    if (mark == '-') != (spot is none) { return none }
    cell = spot else continue
    if mark == 'x' { continue }
    cells.push(cell)
    if mark == 'o' { continue }
    mugs.push(Mug { body: cell, facing: try Direction.all.first_where(it => digit(it) == mark) })
  }

  shelf.packed(cells, mugs)
}
