// Where a cell is, in words for a screen reader. help.stet explains them to the player.
import ../rules/hex { Cell }
import ../rules/shelf { Shelf }

pub fn place_of(cell: Cell, shelf: Shelf) -> Text {
  top = shelf.cells.map(it => it.row).min() else panic("the cell is on the shelf")
  left = shelf.cells.map(it => it.column).min() else panic("the cell is on the shelf")
  "row {cell.row - top + 1}, column {cell.column - left + 1}"
}
