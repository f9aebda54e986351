// The cell of the workshop that the keyboard is on.
import ./rules/code { hexagon }
import ./rules/hex { Cell }

pub type Way = left | right | up | down

pub var cell: Cell = hexagon[0]

pub fn id_of(spot: Cell) -> HtmlName { "cell-{spot.row}-{spot.column}" }

pub fn place(at: Cell) { @cell = at }

pub fn focus() { Window.focus(id_of(@cell)) }

pub fn move(way: Way) {
  @cell = next(@cell, way)
  focus()
}

// No cell is straight above another. So this leans right and left by turns, which keeps it to a
// line, and leans the other way only at the edge.
fn next(from: Cell, way: Way) -> Cell {
  lean = if from.row % 2 == 0 { 1 } else { -1 }
  steps: List<(Int, Int)> = match way {
    :left => [(-2, 0)]
    :right => [(2, 0)]
    :up => [(lean, -1), (-lean, -1)]
    :down => [(lean, 1), (-lean, 1)]
  }

  cells =
    steps.map(((columns, rows)) => Cell { column: from.column + columns, row: from.row + rows })
  cells.first_where(it => hexagon.has(it)) else from
}
