// A shelf written as text. An arrow is a body, and points at its handle, which is a `+`. A dot is a
// free cell.
//
//      → +
//     . ↘ .
//      . +
import ./hex { Cell, Direction }
import ./mug { Mug }
import ./shelf { Shelf }

table arrow(facing: Direction) -> Char {
  :east       => '→'
  :south_east => '↘'
  :south_west => '↙'
  :west       => '←'
  :north_west => '↖'
  :north_east => '↗'
}

// Mugs are numbered in reading order. The result is none if one of them doesn't fit.
pub fn read(picture: Str) -> Shelf? {
  var cells = List<Cell>(), mugs = List<Mug>()
  for row, line in picture.lines() {
    for column, mark in line.chars.list() {
      if mark == ' ' { continue }
      cell = Cell { column, row }
      cells.push(cell)
      if Direction.all.first_where(it => arrow(it) == mark) is some(facing) {
        mugs.push(Mug { body: cell, facing })
      }
    }
  }

  shelf.packed(cells, mugs)
}

// For a picture that's written in the source.
pub fn shelf_of(picture: Str) -> Shelf { read(picture) else panic("the mugs don't fit") }

// The shelf's cells have to be in reading order, as `read` leaves them.
pub fn write(shelf: Shelf) -> Text {
  var picture = "", pen = Cell { column: 0, row: 0 }
  for cell in shelf.cells {
    if cell.row > pen.row {
      picture.push('\n')
      pen = Cell { column: 0, row: cell.row }
    }

    picture.add(" ".repeat(cell.column - pen.column))
    picture.push_char(mark_at(shelf, cell))
    pen.column = cell.column + 1
  }

  picture
}

fn mark_at(shelf: Shelf, cell: Cell) -> Char {
  mug = shelf.mugs.first_where(it => it.covers(cell)) else return '.'
  if mug.body == cell { arrow(mug.facing) } else { '+' }
}
