// Where a cell is, in words for a screen reader. help.stet explains them to the player.
import ../rules/draft
import ../rules/hex { Cell }
import ../rules/shelf { Shelf }

pub fn place_of(cell: Cell, shelf: Shelf) -> Text {
  top = shelf.cells.map(it => it.row).min() else panic("the cell is on the shelf")
  left = shelf.cells.map(it => it.column).min() else panic("the cell is on the shelf")
  "row {cell.row - top + 1}, column {cell.column - left + 1}"
}

// A cell of the workshop and what's in it. Its place is on the whole hexagon, whatever is cut away.
pub fn describe(cell: Cell, shelf: Shelf) -> Text {
  whole = draft.empty()
  contents = match shelf.mug_at(cell) {
    some(mug) if mug.body == cell => "mug, handle {mug.facing.label}"
    some(mug) => "handle of the mug at {place_of(mug.body, whole)}"
    none => if shelf.cells.has(cell) { "free" } else { "cut away" }
  }

  "Cell in {place_of(cell, whole)}: {contents}"
}
